// How a truck that changes speed can fool the scale about its spacings.
import server/scenarios
import ../main { with_server }
import ../replies { values_of }
import ./client { send, send_all }
import ./requests { semi5 }

with scenarios

// This is the limit that README.md gives under "Known limits", and not a rule to keep.
test "slowing between two axles hides a tridem, until the truck is reweighed" {
  with_server(() => {
    truck = "TRUCK A tare=14000 cargo=26000 axles=6000,7000,9000,9000,9000 "
      + "spacings=3600,5700,1310,1310 speed=5"
    send_all([
      "CLASS {semi5}",
      "BARRIER closed",
      "{truck} script=to:9800,speed:3,to:10610,speed:5",
      "ADVANCE 60000",
      "REWEIGH 1",
      "ADVANCE 60000",
    ])

    weighings = send("POLL 0")
    expect values_of("verdict", weighings) == ["pass", "hold"]
    expect values_of("findings", weighings) == ["group:3"]
    expect values_of("spacings", weighings) == ["3600,5700,1850,1310", "3600,5700,1310,1310"]
    expect values_of("gross", weighings) == ["40000", "40000"]
  })
}

// So no code that has only these signals could hold the one and pass the other.
test "a truck that slows makes the very signals of a lawful one whose axles are further apart" {
  with_server(() => {
    truck = "TRUCK A tare=14000 cargo=26000 axles=6000,7000,9000,9000,9000 speed=5"
    send_all([
      "BARRIER open",
      "{truck} spacings=3600,5700,1310,1310 script=to:9800,speed:3,to:10610,speed:5",
      "{truck} spacings=3600,5700,1850,1310",
      "ADVANCE 120000",
    ])
    expect send("SIGNALS 1").starts_with("OK 12\n") and send("SIGNALS 1") == send("SIGNALS 2")
  })
}

// This is the same limit, met by a driver who does nothing unusual.
test "slowing once, by under a tenth, hides a tandem that's nearly too wide to be one" {
  with_server(() => {
    truck = "TRUCK A tare=7000 cargo=20000 axles=6000,10500,10500 spacings=4000,1790 speed=10"
    send_all([
      "CLASS wide spacings=3000-6000,1000-2100 gross=30000 axle=11500 tandem=18000",
      "{truck} script=to:4500,speed:9.1",
      truck,
      "ADVANCE 120000",
    ])

    weighings = send("POLL 0")
    expect values_of("verdict", weighings) == ["pass", "hold"]
    expect values_of("spacings", weighings) == ["4000,1851", "4000,1790"]
  })
}
