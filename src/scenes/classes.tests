// CLASS, UNCLASS and CLASSES.
import tasks
import server/scenarios { power_loss, start }
import ../main { with_server }
import ./client { send, send_as }
import ./requests { rigid, semi, semi5 }

with scenarios

test "classes are added, replaced and removed, and outlast a power failure" {
  with_server(() => {
    expect send("CLASS {semi}") == "OK"
    expect send("CLASS van gross=3500 axle=2000 spacings=2000-2999") == "OK"
    expect send("CLASS rigid spacings=3000-5000 gross=1 axle=1 tandem=1") == "OK"
    expect send("CLASS {rigid}") == "OK"
    expect send("UNCLASS van") == "OK"
    expect send("UNCLASS van") == "ERR missing"

    power_loss()
    start([])
    expect send_as("later", "CLASSES") == "OK 2\n{rigid}\n{semi}"
  })
}

test "a bad class is told what's wrong with it" {
  with_server(() => {
    expect send("CLASS {rigid}") == "OK"
    for (request, reply) in [
      ("CLASS", "ERR args"),
      ("CLASS bus spacings=7000-8000 gross=1 axle=1 tandm=1", "ERR args"),
      ("CLASS bus spacings=7000-8000 gross=1 axle", "ERR args"),
      ("CLASS b_s spacings=7000-8000 gross=1 axle=1", "ERR bad name"),
      ("CLASS bus spacings=7000-8000 gross=1", "ERR bad axle"),
      ("CLASS bus spacings=7000-8000 gross=1 gross=2 axle=1", "ERR bad gross"),
      ("CLASS bus spacings=7000-8000 gross=1000001 axle=1", "ERR bad gross"),
      ("CLASS bus spacings=7000-8000 gross=1 axle=1 tridem=-1", "ERR bad tridem"),
      ("CLASS bus spacings=8000-7000 gross=1 axle=1", "ERR bad spacings"),
      ("CLASS bus spacings=599-700 gross=1 axle=1", "ERR bad spacings"),
      ("CLASS bus spacings= gross=1 axle=1", "ERR bad spacings"),
      ("CLASS bus spacings={"600-700,".repeat(19)}600-700 gross=1 axle=1", "ERR bad spacings"),
      ("CLASS b_s spacings=1800-3000 gross=1 axle=1 tridem=1", "ERR bad name"),
      ("CLASS bus spacings=1800-3000 gross=1 axle=x tridem=1", "ERR bad axle"),
      ("CLASS bus spacings=1800-3000 gross=1 axle=1 tridem=x", "ERR bad tridem"),
      ("CLASS bus spacings=1800-3000 gross=1 axle=1 tridem=1", "ERR bad tandem"),
      ("CLASS bus spacings=6000-8000 gross=1 axle=1", "ERR overlap rigid"),
    ] {
      expect send(request) == reply
    }

    expect send("CLASSES") == "OK 1\n{rigid}"
  })
}

test "a class's name may have 32 letters and no more" {
  with_server(() => {
    expect send("CLASS {semi5.replace("semi5", "a".repeat(33))}") == "ERR bad name"
    expect send("CLASS {semi5.replace("semi5", "a".repeat(32))}") == "OK"
  })
}

test "a class that forgets one group limit is refused, but one that gives neither isn't" {
  with_server(() => {
    no_tridem = semi5.replace(" tridem=24000", "")
    no_tandem = semi5.replace(" tandem=18000", "")
    neither = no_tridem.replace(" tandem=18000", "")
    expect send("CLASS {no_tridem}") == "ERR bad tridem"
    expect send("CLASS {no_tandem}") == "ERR bad tandem"
    expect send("CLASSES") == "OK 0"

    expect send("CLASS {neither}") == "OK" and send("CLASS {semi5}") == "OK"
    expect send("CLASS {no_tridem}") == "ERR bad tridem"
    expect send("CLASSES") == "OK 1\n{semi5}"
  })
}

test "a class needs a group's limit only if its ranges allow that group, to the millimeter" {
  with_server(() => {
    four = "four gross=32000 axle=11500 spacings=3000-5000,1000-1800"
    expect send("CLASS {four},1000-1800 tridem=24000") == "OK"
    expect send("CLASS {four},1000-1801 tridem=24000") == "ERR bad tandem"
    expect send("CLASS {four},1801-2100 tandem=18000") == "OK"
    expect send("CLASS {four},1800-2100 tandem=18000") == "ERR bad tridem"
  })
}

test "of two overlapping classes that arrive at once, only one is added" {
  with_server(() => {
    replies = simulate(only: [], () => tasks.map(["a", "b"], name => {
      send_as(name, "CLASS {name} spacings=3000-4000 gross=1 axle=1")
    }))

    expect replies == ["OK", "ERR overlap a"] or replies == ["ERR overlap b", "OK"]
  })
}
