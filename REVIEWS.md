# Reviews

## 2027-01-07, of 8864f97
Unless it says otherwise, the policy is README.md's example: pre-publication, `lifetime` 90d, `propagation_delay` 2h, `max_ttl` 1d, `signing_delay` 30d, and its `ksk` where there are key-signing keys. Times are UTC. Later dates were run by `plan --at`, with its times then written to the files.

### Bugs, worst first
**1. With `weekdays_only`, retired keys may never be removed.**
- **Input:** `lifetime` 30d, `signing_delay` 28d and `weekdays_only`. One key is signing from Friday 2027-01-08 00:00, there's always a spare, and there's a run at 03:00 each day.
- **Right answer:** The first key retires on 5 February and is given Delete 2027-03-08T02:00:00Z, which already has its whole wait. It should be removed then. The ticket only moves a time to Friday or Monday, and without the setting this policy never leaves more than one retired key.
- **What it did:** The run on 5 March moved that Delete to 5 April, the run on 2 April moved it to 3 May, and so on every four weeks, for every retired key. After a year there were 13 retired keys, all still published, and none removed. There was no warning, and the last run exited with 0. The DNSKEY answer grows without limit, and every old key stays trusted. `lifetime` 9d with `signing_delay` 7d left 52. With 30d and 27d, keys were removed.

**2. `roll` offers one key's DS, and then `ds-seen` refuses that key and the other is offered.**
- **Input:** Key-signing keys 11111 and 22222 were both published and activated at 2026-06-01 00:00, and neither is confirmed. To roll away from 22222, it has Inactive 2027-03-01. Run `roll`, and then `ds-seen` for the key that it offers.
- **Right answer:** `roll` says that 11111 is ready and prints its DS. README.md has a key offered "until it's confirmed or a later key that hasn't retired is", so `ds-seen` should confirm it.
- **What it did:** `ds-seen` exited with 1: "Kex.com.+013+11111 isn't a key-signing key that's ready". The next `roll` told me to submit the DS of 22222, the key that I was retiring. By then the operator has changed the parent, and can't record it.

**3. With double signatures, a removal that went to Monday is put off for another month.**
- **Input:** `double-signature` and `weekdays_only`, with a spare. The key that's been signing since 2026-12-01 has Inactive set by hand to Saturday 2027-02-13 12:00, as NOTES.md says to roll early. Run `roll` on 7 January, and again that Sunday.
- **Right answer:** Delete stays at Monday 2027-02-15T12:00:00Z, as the first run set it. The successor has signed for Iret by the Saturday. Without the setting the key is removed on that Saturday, and the ticket only moves it to Monday.
- **What it did:** Sunday's run gave `delete 2027-03-16T14:00:00Z (was 2027-02-15T12:00:00Z)`, with exit 0. A key that was rolled early, perhaps because it leaked, stays trusted for 29 more days.

### For the owner to decide
Each of these was seen, and most are named in README.md or NOTES.md.
- **`ds-seen` accepts an old key that's set to retire, if it was once confirmed.** Confirm the new key, put the old DS back at the parent, and run `ds-seen` for the old key. It exits with 0 and the old key still retires, which takes the zone down. The ticket has `ds-seen` refuse a key once a later one is confirmed, and README.md has a confirmed key keep its time.
- **`plan` offers the DS of a key whose file still has it retiring,** in my case in two days. It says that the retirement "is withdrawn", though it saves nothing. Read literally, that breaks the ticket's third must-hold.
- **A spare with a `DSPublish` time that has passed counts as confirmed,** though it was never published. The old key is set to retire, no DS is offered, and the run exits with 0.
- **A Revoke time is ignored.** A key with Revoke 13 days ahead had its DS offered.
- **A .private file that's cut short can become the successor,** with exit 0. That happened to a spare cut in the middle of its private key, and to a removed key cut just before its times, which was chosen over a new spare.
- **A key-signing key outlives a lifetime that ends at a weekend.** One that ended on Saturday 2027-02-06 retired on the Monday, though its spare and its DS were on time.
- **A spare can be overdue before the date that was given for it.** On Friday at 11:00 it was asked for by Monday at 10:00, and Saturday's run exited with 1.
- **A spare whose Publish time is in 2031 keeps the old key signing until then,** with exit 0, even once there's another spare.
- **A dangerous retirement stands in a zone that needs repair,** with an exit of 1 that doesn't mention it. With a mistyped `weekdays_only`, a key whose successor was gone kept its times. With a key refused, so did one whose successor is published an hour before it retires.
- **An algorithm with no key that's signing isn't checked.** Its last key was to be removed a day after it retired, with exit 0.
- **A comment of my own that looks like a time is dropped.** `roll` removed `; Delete: only after asking Ann` from a .key file.

### Tried, with nothing else found
- 3,500 random zones on each day of the week: no time was set at a weekend, and a second run changed no time. 2,800 more without the setting got the same times as from the build before the ticket.
- A year of daily runs for 44 policies, with both methods, both kinds of key, and the setting on and off.
- Three key-signing keys with the last confirmed first, and wrong or repeated values of `weekdays_only`.
- A zone through a link, a zone named twice, a policy that's a link or a pipe, and a link in place of a draft.
- 12 runs of `roll` at once, and 300 with a kill at a random moment, on read-only files. Each ended with the same schedule and permissions.
- 20,000 keys in one zone (0.5 s), and 2,000 zones (5 s).

Nothing was tried with a real BIND or parent.
