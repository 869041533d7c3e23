# Data folders that earlier builds saved

Each archive holds the very bytes that its build wrote, so never edit one or make it again.

| Archive | Saved by |
|-|-|
| before-yard.tar.gz | The last build that had no inspection yard |
| before-saved-limits.tar.gz | The last build that didn't save a weighing's limits, or refuse a class that forgets a group limit |

Add another whenever you change a type that's saved:

1. Build the last commit before your change, and run `tmp/main --port 7000 --manual --data tmp/saved`.
2. Send it the requests that leave the rows that you're changing. Keep its replies to `WEIGHING`,
   since the test needs their `time`.
3. Stop it with SIGTERM, and pack the folder, without the large files that only reserve room:

       tar -czf test/folders/before-CHANGE.tar.gz --exclude='*room' -C tmp/saved .

4. Add a part to test/earlier-data.sh that begins with `start_on_folder before-CHANGE`, and say
   there what the folder holds.
