# Reviews

## 2027-01-07, of 8864f97
Unless it says otherwise, the policy is README.md's example: pre-publication, `lifetime` 90d, `propagation_delay` 2h, `max_ttl` 1d, `signing_delay` 30d, and its `ksk` where there are key-signing keys. Times are UTC. Later dates were run by `plan --at`, with its times then written to the files.

### Bugs, worst first
**1. With `weekdays_only`, retired keys may never be removed.**
- **Input:** `lifetime` 30d, `signing_delay` 28d and `weekdays_only`. One key is signing from Friday 2027-01-08 00:00, there's always a spare, and there's a run at 03:00 each day.
- **Right answer:** The first key retires on 5 February and is given Delete 2027-03-08T02:00:00Z, which already has its whole wait. It should be removed then. The ticket only moves a time to Friday or Monday, and without the setting this policy never leaves more than one retired key.
- **What it did:** The run on 5 March moved that Delete to 5 April, the run on 2 April moved it to 3 May, and so on every four weeks, for every retired key. After a year there were 13 retired keys, all still published, and none removed. There was no warning, and the last run exited with 0. The DNSKEY answer grows without limit, and every old key stays trusted. `lifetime` 9d with `signing_delay` 7d left 52. With 30d and 27d, keys were removed.

**2. `roll` offers one key's DS, and then `ds-seen` refuses that key and the other is offered.**
- **Input:** Key-signing keys 11111 and 22222 were both published and activated at 2026-06-01 00:00, and neither is confirmed. To roll away from 22222, it has Inactive 2027-03-01. Run `roll`, and then `ds-seen` for the key that it offers.
- **Right answer:** `roll` says that 11111 is ready and prints its DS. README.md has a key offered "until it's confirmed or a later key that hasn't retired is", so `ds-seen` should confirm it.
- **What it did:** `ds-seen` exited with 1: "Kex.com.+013+11111 isn't a key-signing key that's ready". The next `roll` told me to submit the DS of 22222, the key that I was retiring. By then the operator has changed the parent, and can't record it.

**3. With double signatures, a removal that went to Monday is put off for another month.**
- **Input:** `double-signature` and `weekdays_only`, with a spare. The key that's been signing since 2026-12-01 has Inactive set by hand to Saturday 2027-02-13 12:00, as NOTES.md says to roll early. Run `roll` on 7 January, and again that Sunday.
- **Right answer:** Delete stays at Monday 2027-02-15T12:00:00Z, as the first run set it. The successor has signed for Iret by the Saturday. Without the setting the key is removed on that Saturday, and the ticket only moves it to Monday.
- **What it did:** Sunday's run gave `delete 2027-03-16T14:00:00Z (was 2027-02-15T12:00:00Z)`, with exit 0. A key that was rolled early, perhaps because it leaked, stays trusted for 29 more days.

### For the owner to decide
Each of these was seen, and most are named in README.md or NOTES.md.
- **`ds-seen` accepts an old key that's set to retire, if it was once confirmed.** Confirm the new key, put the old DS back at the parent, and run `ds-seen` for the old key. It exits with 0 and the old key still retires, which takes the zone down. The ticket has `ds-seen` refuse a key once a later one is confirmed, and README.md has a confirmed key keep its time.
- **`plan` offers the DS of a key whose file still has it retiring,** in my case in two days. It says that the retirement "is withdrawn", though it saves nothing. Read literally, that breaks the ticket's third must-hold.
- **A spare with a `DSPublish` time that has passed counts as confirmed,** though it was never published. The old key is set to retire, no DS is offered, and the run exits with 0.
- **A Revoke time is ignored.** A key with Revoke 13 days ahead had its DS offered.
- **A .private file that's cut short can become the successor,** with exit 0. That happened to a spare cut in the middle of its private key, and to a removed key cut just before its times, which was chosen over a new spare.
- **A key-signing key outlives a lifetime that ends at a weekend.** One that ended on Saturday 2027-02-06 retired on the Monday, though its spare and its DS were on time.
- **A spare can be overdue before the date that was given for it.** On Friday at 11:00 it was asked for by Monday at 10:00, and Saturday's run exited with 1.
- **A spare whose Publish time is in 2031 keeps the old key signing until then,** with exit 0, even once there's another spare.
- **A dangerous retirement stands in a zone that needs repair,** with an exit of 1 that doesn't mention it. With a mistyped `weekdays_only`, a key whose successor was gone kept its times. With a key refused, so did one whose successor is published an hour before it retires.
- **An algorithm with no key that's signing isn't checked.** Its last key was to be removed a day after it retired, with exit 0.
- **A comment of my own that looks like a time is dropped.** `roll` removed `; Delete: only after asking Ann` from a .key file.

### Tried, with nothing else found
- 3,500 random zones on each day of the week: no time was set at a weekend, and a second run changed no time. 2,800 more without the setting got the same times as from the build before the ticket.
- A year of daily runs for 44 policies, with both methods, both kinds of key, and the setting on and off.
- Three key-signing keys with the last confirmed first, and wrong or repeated values of `weekdays_only`.
- A zone through a link, a zone named twice, a policy that's a link or a pipe, and a link in place of a draft.
- 12 runs of `roll` at once, and 300 with a kill at a random moment, on read-only files. Each ended with the same schedule and permissions.
- 20,000 keys in one zone (0.5 s), and 2,000 zones (5 s).

Nothing was tried with a real BIND or parent.

## 2027-01-07, of 749a15d
A second review of the same code, which looked where the first didn't. The policy and the way of running later dates are as above.

### Bugs, worst first
Both need another program to write a key file while `roll` is saving its zone. NOTES.md says that such programs don't take turns with `roll`, which would excuse a lost edit. I count these because they break its rule 6, that only timing fields change, and they do it silently.

**1. `roll` can destroy the private key that's signing the zone.**
- **Input:** Key 11111 is signing, and there's a spare. Start `roll`. As soon as `.draft.key` appears, write 11111's .private file again in place, with the same bytes, as a restore or a copy from another machine would: open and truncate it, wait 200 ms, write it and close it.
- **Right answer:** The file still has its private key. Either it gets its new times too, or the run exits with 1 and leaves it alone. The other program wrote a whole, valid file.
- **What it did:** In 20 tries of 20, the file ended up with just four lines, `Publish`, `Activate`, `Inactive` and `Delete`. Nothing in the folder had the private key. The run exited with 0 and gave no warning, and only the next one refused the key. With a 50 ms write that began at a random moment in the 40 ms after `roll` started, the key was lost in 30 tries of 300.

**2. `roll` can leave a private key readable by every user.**
- **Input:** The same zone, with .private files of mode 0600, and umask 022. Up to 6 ms after `.draft.key` appears, save 11111's .private file as an editor does: rename it to a backup, and 1 ms later create it again, with mode 0600 and the same bytes.
- **Right answer:** The mode is 0600, as it was on both the old file and the new one.
- **What it did:** In 4 tries of 300, the file had its private key, its new times and mode 0644. The run exited with 0 and gave no warning.

### For the owner to decide
Each of these was seen, and follows from README.md or NOTES.md.
- **If the old key-signing key is removed in mid-rollover, the new one's DS is no longer offered.** 33333 was damaged while 44444 was ready, so I removed it, as README.md allows. `roll` then exited with 0, and `ds-seen` refused 44444. The parent would still serve the lost key's DS, so the zone would be down.
- **While a key is refused, a key whose DS has been replaced counts as confirmed.** Confirm 44444, set it to retire on 20 January to roll early, and add a spare that's refused. `roll` kept that retirement, and withdrew the one of 33333, whose DS is gone. It exited with 1, but didn't name 44444. The zone would go down on the 20th.
- **Retiring a key-signing key by hand can break the chain of trust, with exit 0.** The old key was retired just after `ds-seen`, well inside Ids, and nothing was said. When the newly confirmed key was retired instead, one run exited with 1. The next exited with 0, and didn't offer the old key's DS again.
- **An edit that's made during a run is lost,** with exit 0. An Inactive time of 10 January, set as `roll` was saving, became 3 March.
- **A safe Delete time is put off by a month, even without `weekdays_only`.** Whoever fixes bugs 1 and 3 of the first review should try these too. An early rollover on 7 January moved the Delete time of the key before last from 9 January to 7 February. With double signatures, Inactive 7 January and Delete 8 January were accepted on the 6th, and the run on the 7th moved Delete to 7 February.
- **With `ksk`, nothing is said if the only zone-signing key's .private file is lost.** The zone is taken to have a combined key.
- **A signer that reads a hard link keeps a retirement that was withdrawn,** and the next run exits with 0.
- **A SIG(0) key in a zone's folder stops all of its rollovers,** with exit 1, since its record is a KEY and not a DNSKEY.

### Tried, with nothing else found
- 600 random histories of 70 steps, about 50,000 runs of `plan`, in which the operator changes the policy and method, rolls early, loses scheduled keys, adds keys that sign at once, and confirms offered keys in any order. No retirement lacked a successor that had propagated, and the key that the parent serves was never set to retire. The only times that moved without an edit were zone-signing keys' Delete times.
- 456 runs of `ds-seen` with a system call made to fail. No file lost anything but times, and running it again finished the job. One that hid a file for a moment changed its mode, which led to bug 2. In the C module's process such a fault kills the process, so its own handling of errors wasn't reached.
- `ds-seen`, `roll` and `plan`, three of each at once, 30 times.
- ACLs, a folder's default ACL, groups, extended attributes, an odd umask, few file descriptors, and closed or full outputs.
- DS digests against a separate calculation, for the root, upper case, escapes and a long name.
- Odd names for zones and for `--keys`, a zone inside another, a link that leaves `--keys`, odd forms of `--at`, and 15 odd or broken policies.

Nothing was tried with a real BIND or parent, or as a user other than root.
