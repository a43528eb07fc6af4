# Notes

## Open questions about the spec
There are none.

## Rules that must always hold
1. No key is set to retire before its successor's publish time, plus the propagation delay, plus the zone's largest record lifetime.
2. My zone is never left without a key that signs it. A key with no successor doesn't retire.
3. No key is removed while a resolver may still need it to check a cached signature. No wait is cut short, and a retired zone-signing key's Delete time that has its whole wait is never put off.
4. Each key's times are whole seconds, from 1970 through 2106-02-07T06:28:15Z, and in the order publish, activate, inactive, delete. No others are written, and a file that breaks this is refused, not used.
5. What has happened stays as it was: no time that has passed is changed, no new time is in the past, and none of those four times is brought forward.
6. Only timing fields change in my key files. A crash never damages a key, exposes it, or leaves a schedule less safe than it was. If a key is whole when a run reads it, that run never loses its private key or lets more users read it, whatever another program does to its files.
7. Given a spare, a key retires as its lifetime ends. Only the waits, including the one for a DS to be confirmed, a time that's already in a key file, a weekend with `weekdays_only`, or a refusal can change that.
8. No copy of a key, and no key that's refused, counts as a successor. While a key is refused, the only change to its zone is to withdraw retirements that would leave it unsigned, or leave a key-signing key without a later one that's confirmed.
9. No key-signing key is given a retire time before its successor's DS is confirmed and has had Ids to reach every cache. The DS of an earlier key never counts for that.
10. No DS is offered until its key is in every cache, or for a key that's set to retire.
11. With `weekdays_only`, no Publish, Activate, Inactive or Delete time is set on a Saturday or Sunday, in UTC. A time goes to Monday if Friday would break a rule above.

## Other rules

### Files and policies
- The zone's records aren't read, so a `max_ttl` that's too low is only noticed if a DNSKEY's own TTL is above it.
- A policy is refused if `ksk` is `null`, if `weekdays_only` is given as anything but true or false, or if `lifetime` isn't above Iret. Its keys aren't read then, so none is named, and nothing is changed.
- A zone is refused, and left unchanged, if it has no policy, if it lacks a signing key that README.md says it needs, if its folder has keys for two zones, if a key that isn't removed has a TTL above `max_ttl`, or if its plan would set a time after the limit in 2106. Even with `ksk`, if any zone-signing keys aren't removed, one of them has to be signing.
- A folder's name isn't compared with its keys' zone.
- A .key file with no .private is ignored, and so are hidden folders, and files whose names don't have the form `K…+<number>+<number>`. A zone or key whose name isn't UTF-8 is reported as missing.
- With `ksk`, a zone whose only zone-signing key has lost its .private file is taken to have a combined key.
- The times in the .private file count. The comments in the .key file are rewritten to match, in UTC, so any comment there that looks like one of the four times is dropped.
- A time that isn't set counts as never, so a file with Activate but no Publish, or Delete but no Inactive, is out of order.
- A Revoke time is ignored, and without `ksk`, so is `DSPublish`.
- The limit in 2106 is only on `DSPublish` and the four times that a signer acts on. A key's Created time and `--at` may be as late as the year 9999, and a length in a policy as long as from 1970 until then.

### Refused keys
- A key of any kind is refused if its files can't be read, even for a moment, if it's in a format before v1.3, if it has no private key, or if it has a file that's a link or a pipe. So is a zone-signing key with a .state file, which BIND manages itself.
- A SIG(0) key is refused, which stops its zone's rollovers.
- With `ksk`, a key-signing key is refused if it has a .state file, if its `DSPublish` isn't a valid time, is given twice or is after 2106, or if no DNS record could hold its owner or its public key. `DSPublish` needn't be in order with the other times, and no other kind of key's is read.
- A key is refused unless its name has its DNSKEY record's zone, its algorithm in three digits, and a tag of five, since a signer might not load it.
- A public key's base64 has to be padded, with no stray bits in its last digit. Only spaces may split it, so a tab inside it or a parenthesis is refused. Algorithm 1 has the tag of RFC 4034's appendix B.1.
- Two keys have the same algorithm and tag if their names only differ in case or in `%` escapes, even if one is damaged. A copy under any other name is refused alone, so that the real key's retirement can still be withdrawn.
- While a key is refused, no schedule is printed, and the run goes by the other keys. In each line that has one of them signing, a key whose Inactive time is ahead loses its Inactive and Delete times, unless another of its zone and line is set to be signing then. For a key-signing key, that has to be a later one that's confirmed.
- While a key is refused, a retirement is judged by the times as they were read, so two keys that are set to retire together both lose their times. It's withdrawn even if the folder has keys for two zones, or a TTL above `max_ttl`, and those are reported once no key is refused. `roll` still clears away its own drafts.
- While a key is refused, a retirement stands, with exit 1, if the retiring key is itself refused, or if the key that would sign in its place won't have propagated by then. So does one in a zone that's refused as a whole, as for its policy or a TTL.

### Scheduling
- The next rollover is scheduled as soon as the newest key is signing, there's a spare, and in a line of key-signing keys, every successor is confirmed. The spare with the earliest publish time is chosen, unless the rollover would have to wait for it and another has no times. Then the oldest of those is. With `weekdays_only`, that's judged by the times that the weekend leaves them.
- A time that's already in a key file may keep a key signing past its lifetime, with exit 0. If the only spare has a publish time that's years away, or a successor has such an activate time, the rollover waits for it, and a spare that's added later doesn't help.
- A shorter lifetime or shorter waits only apply to times that aren't set yet. Longer waits postpone a rollover that's already scheduled, and a longer lifetime doesn't.
- To roll early, set the signing key's Inactive time by hand, clear those of its successor's times that haven't passed, and run `roll` at once. The time is kept if it's safe, and otherwise postponed. A key-signing key's only sets when the spare starts, and is then withdrawn until that's confirmed.
- A key that's set to retire with no successor has its Inactive and Delete times removed, and the run exits with 1. So leave a zone out while you drop an algorithm or stop signing it.
- A missing spare is only a message until its publish time is due, and from then on the run exits with 1.
- A retired zone-signing key is kept for Iret from when its signatures began to be replaced, which with pre-publication is when it retired. No later retirement restarts that wait. A break in its line's signing does, even if the wait was over.
- With double signatures, that wait runs from when later keys began to sign beside it, if that was sooner and they did so without a gap. A key that's been removed doesn't count for that, since rule 3 would be broken if it went too soon. Of two that started together, the later is the one that signs longer. The method is the present policy's.
- A key was retired too early if, at that moment, no other key of its algorithm was signing and had been published for Ipub. That's judged by the present policy, and by the keys that are still in the folder. Such a key isn't brought back. If its line is signing, a zone-signing key stays published for its whole wait, and a key-signing key until it could have retired. Until it's removed the run exits with 1.
- A line with no key that's signing has no times changed, so that an operator can drop an algorithm by hand. Rules 1 to 3 aren't applied there, so a retired key's Delete time may be too soon, and its last key isn't reported. A key that retires too early for a later one is reported, and the run exits with 1.

### Key-signing keys
- A key-signing key's successor is the next in its line that hasn't retired. The first key that isn't removed succeeds none, so it's never ready and needn't be confirmed.
- A spare is published as it starts signing, whatever the `method`. The old key gets no times until its successor is confirmed, and any that were set by hand are withdrawn, with exit 1. Then it goes at the latest of its two waits and a second after the run.
- If the old key's files are removed in mid-rollover, the new one's DS is no longer offered. Retiring one by hand can break the chain of trust, with exit 0.
- A key isn't ready once a later one in its line, which hasn't retired, is confirmed. Until it retires, it's still the unconfirmed successor of the key before it, which waits for that, as does the next spare.
- A key isn't set to retire if the same run withdraws its retirement, so its DS may be offered.
- A key that was retired by hand has no Delete time until its successor is confirmed. One that it had is withdrawn, with exit 1.
- Of keys that activate in the same second, the one that was confirmed last comes last, since the parent may serve no other's DS. Then those that have retired come first, in the order that they did, and the rest go by name. An Inactive time that's ahead doesn't count.
- A spare whose `DSPublish` time has passed counts as confirmed. Nothing is scheduled by one that's ahead, and `ds-seen` replaces it.
- `ds-seen` leaves a confirmed key its time. It changes nothing, and exits with 1, for any other key that isn't ready, or if the zone or one of its keys is refused. It refuses even a confirmed key if that has retired, or if a later one in its line is confirmed and hasn't retired, and it names the last such key.
- `ds-seen` takes a key's name just as the schedule spells it. Without `ksk`, no key is ready or confirmed. If it refuses, it doesn't even withdraw a retirement, so run `roll`.
- `ds-seen` saves `DSPublish` first, so if it's cut short, run it again. That time gets no comment in the .key file.
- A DS record's owner is taken to end with a dot, even if it's spelled without one.

### With `weekdays_only`
- A zone-signing key whose lifetime ends at a weekend retires on the Friday before, and its successor's times are counted back from then. If it's too late for those, it retires on Monday, or as soon after as the waits allow. Whatever waits for a time that goes to Monday follows it, so such delays can add up.
- All three commands work at the weekend, and `DSPublish` is still the present time.
- A missing spare is asked for by the Publish time that this run would give it, so the date moves on once a Friday is missed. It's overdue from the same moment as without the setting.
- A key-signing key's spare doesn't start earlier because the old key's lifetime ends at a weekend. The old key's times come from the waits alone, so one that falls at a weekend goes to Monday, even if that's past its lifetime.
- An Inactive time that was set by hand at a weekend stays, and a pre-published successor starts on the Friday before. If it's too late for that, both go to Monday.
- With double signatures, a successor that starts early, on a Friday, signs beside the old key for longer. If a run stops between their two changes, the next retires the old key after just Iret, which can be up to two days earlier.

### Saving and exiting
- A key file that's read-only is given its times like any other, and stays read-only.
- A key file that has another hard link is replaced, and the other name keeps the old times.
- `roll` stops saving a zone if a minute has passed since it planned it. It looks at the clock just before each rename, so it misses a stall in the rename itself.
- Runs on one zone take turns. A file that another program has saved, moved or linked to since the run read it is left alone, even if its contents are the same.
- A zone that's refused doesn't hold up the others. But a closed pipe, as after `| head`, ends the run with 141, and later zones aren't rolled. If output is lost in another way, they are, and the run exits with 101.
- If the `--keys` folder is missing, the runtime creates it empty, even for `plan`, and the run exits with 2.
