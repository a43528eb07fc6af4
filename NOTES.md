# Notes

## Open questions about the spec
- **Does a break in signing restart a retired key's wait if that wait was already over?** I took it that it does, as it did before, since the ticket makes no exception and keeping the key is safe. It only matters if the key's Delete time was later than it needed to be, or wasn't set.

## Rules that must always hold
1. No key is set to retire before its successor's publish time, plus the propagation delay, plus the zone's largest record lifetime.
2. My zone is never left without a key that signs it. A key with no successor doesn't retire.
3. No key is removed while a resolver may still need it to check a cached signature.
4. Each key's times are whole seconds, nonnegative, and in the order publish, activate, inactive, delete. A file that breaks this is refused, not used.
5. What has happened stays as it was: no time that has passed is changed, no new time is in the past, and none of those four times is brought forward.
6. Only timing fields change in my key files. A crash never damages a key, exposes it, or leaves a schedule less safe than it was. If a key is whole when a run reads it, that run never loses its private key or lets more users read it, whatever another program does to its files.
7. Given a spare, a key retires as its lifetime ends. Only the waits, including the one for a DS to be confirmed, a time that's already in a key file, a weekend with `weekdays_only`, or a refusal can change that.
8. No copy of a key, and no key that's refused, counts as a successor.
9. While a key is refused, the only change to its zone is to withdraw retirements that would leave it unsigned, or leave a key-signing key without a later one that's confirmed.
10. No time after 2106-02-07T06:28:15Z is written.
11. No key-signing key is given a retire time before its successor's DS is confirmed and has had Ids to reach every cache.
12. No DS is offered until its key is in every cache, or for a key that's set to retire.
13. Without `ksk` in the policy, `plan` and `roll` neither roll nor report key-signing keys, and take no notice of `DSPublish`.
14. With `weekdays_only`, no Publish, Activate, Inactive or Delete time is set on a Saturday or Sunday, in UTC. No wait is cut short for that: a time goes to Monday if Friday would break a rule above.
15. No key-signing key's retirement rests on the DS of an earlier key.
16. A retired zone-signing key's Delete time that has its whole wait is never put off, and no wait is cut short.

## Other rules
- The format is BIND's pair of files, `K<zone>+<algorithm>+<tag>.key` and `.private`. The operator makes the spares, as keys with no times, and the command only sets times.
- The policy states the largest TTL. The zone's records aren't read, so a figure that's too low is only noticed if a DNSKEY's own TTL is above it.
- Without `ksk`, a key-signing key can still be refused, like any other key. `"ksk": null` refuses the policy, and so does `"weekdays_only": null`.
- A time that's already in a key file may keep a key signing past its lifetime, with exit 0. If the only spare has a publish time that's years away, or a successor has such an activate time, the rollover waits for it, and a spare that's added later doesn't help.
- A time that isn't set counts as never, so a file with Activate but no Publish, or Delete but no Inactive, is out of order.
- The times in the .private file count. The comments in the .key file are rewritten to match, in UTC.
- While a key is refused, a retirement is judged by the times as they were read, so two keys that are set to retire together both lose their times. It's withdrawn even if the folder has keys for two zones, or a TTL above `max_ttl`, and those are reported once no key is refused. `roll` still clears away its own drafts.
- While a key is refused, a retirement stands, with exit 1, if the retiring key is itself refused, or if the key that would sign in its place won't have propagated by then. So does one in a zone that's refused as a whole, as for its policy or a TTL.
- A key is refused if its files can't be read, even for a moment. If the policy is refused, the keys aren't read, so none is named. Other zones carry on.
- A key is also refused if it's in a format before v1.3, has no private key, or has a file that's a link or a pipe. So is a zone-signing key with a .state file, which BIND manages itself.
- With `ksk`, a key-signing key is refused if it has a .state file, if its `DSPublish` isn't a valid time, is given twice or is after 2106, or if no DNS record could hold its owner or its public key. `DSPublish` needn't be in order with the other times, and no other kind of key's is read.
- A key is refused unless its name has its DNSKEY record's zone, its algorithm in three digits, and a tag of five, since a signer might not load it.
- A public key's base64 has to be padded, with no stray bits in its last digit. Only spaces may split it, so a tab inside it or a parenthesis is refused. Algorithm 1 has the tag of RFC 4034's appendix B.1.
- Two keys have the same algorithm and tag if their names only differ in case or in `%` escapes, even if one is damaged. A copy under any other name is refused alone, so that the real key's retirement can still be withdrawn.
- A zone is refused if it has no policy, if it lacks a signing key that README.md says it needs, if its folder has keys for two zones, if a DNSKEY's TTL is above `max_ttl`, if `lifetime` isn't above Iret, or if its plan would set a time after 2106-02-07T06:28:15Z.
- That limit is only on `DSPublish` and the four times that a signer acts on. A key's Created time and `--at` may be as late as the year 9999, and a length in a policy as long as from 1970 until then.
- A .key file with no .private is ignored, and so are hidden folders, and files whose names don't have the form `K…+<number>+<number>`. A zone or key whose name isn't UTF-8 is reported as missing.
- Each algorithm has its own line of zone-signing keys, and another of key-signing keys, in the order that they activate.
- A key-signing key's successor is the next in its line that hasn't retired. The first key that isn't removed succeeds none, so it's never ready and needn't be confirmed.
- A key-signing key isn't ready once a later one in its line, which hasn't retired, is confirmed. Until it retires, it's still the unconfirmed successor of the key before it, which waits for that, as does the next spare.
- A key isn't set to retire if the same run withdraws its retirement, so its DS may be offered.
- A key-signing key that was retired by hand has no Delete time until its successor is confirmed. One that it had is withdrawn, with exit 1.
- Of key-signing keys that activate in the same second, the one that was confirmed last comes last, since the parent may serve no other's DS. Then those that have retired come first, in the order that they did, and the rest go by name. An Inactive time that's ahead doesn't count.
- A line with no key that's signing has no times changed, so that an operator can drop an algorithm by hand. Rules 1 to 3 aren't applied there, so a retired key's Delete time may be too soon, and its last key isn't reported. A key that retires too early for a later one is reported, and the run exits with 1.
- The next rollover is scheduled as soon as the newest key is signing, there's a spare, and in a line of key-signing keys, every successor is confirmed. The spare with the earliest publish time is chosen, unless the rollover would have to wait for it and another has no times. Then the oldest of those is. With `weekdays_only`, that's judged by the times that the weekend leaves them.
- A shorter lifetime or shorter waits only apply to times that aren't set yet. Longer waits postpone a rollover that's already scheduled, and a longer lifetime doesn't.
- To roll early, set the signing key's Inactive time by hand, clear those of its successor's times that haven't passed, and run `roll` at once. The time is kept if it's safe, and otherwise postponed. A key-signing key's only sets when the spare starts, and is then withdrawn until that's confirmed.
- With `weekdays_only`, a key-signing key's spare doesn't start earlier because the old key's lifetime ends at a weekend. The old key's times come from the waits alone, so one that falls at a weekend goes to Monday, even if that's past its lifetime.
- With `weekdays_only`, an Inactive time that was set by hand at a weekend stays, and a pre-published successor starts on the Friday before. If it's too late for that, both go to Monday.
- With `weekdays_only` and double signatures, a successor that starts early, on a Friday, signs beside the old key for longer. If a run stops between their two changes, the next retires the old key after just Iret, which can be up to two days earlier.
- With double signatures, a retired key's wait only runs from before it retired if later keys signed beside it from then on without a gap. A key that's been removed doesn't count for that, since rule 3 would be broken if it went too soon. Of two that started together, the later is the one that signs longer. The method is the present policy's.
- A key that's set to retire with no successor has its Inactive and Delete times removed, and the run exits with 1. So leave a zone out while you drop an algorithm or stop signing it.
- A missing spare is only a message until its publish time is due, and from then on the run exits with 1. With `weekdays_only`, the date is the Publish time that this run would give a spare, so it moves on once a Friday is missed. The spare is overdue from the same moment as without the setting.
- A key was retired too early if, at that moment, no other key of its algorithm was signing and had been published for Ipub. That's judged by the present policy, and by the keys that are still in the folder. Such a key isn't brought back. If its line is signing, a zone-signing key stays published for its whole wait, and a key-signing key until it could have retired. Until it's removed the run exits with 1.
- `ds-seen` takes a key's name just as the schedule spells it. Without `ksk`, no key is ready or confirmed. If it refuses, it doesn't even withdraw a retirement, so run `roll`.
- `ds-seen` replaces a `DSPublish` time that's ahead. Nothing is scheduled by one until it has passed.
- `ds-seen` saves `DSPublish` first, so if it's cut short, run it again. That time gets no comment in the .key file.
- A DS record's owner is taken to end with a dot, even if it's spelled without one.
- A key file that's read-only is given its times like any other, and stays read-only.
- A key file that has another hard link is replaced, and the other name keeps the old times.
- `roll` stops saving a zone if a minute has passed since it planned it. It looks at the clock just before each rename, so it misses a stall in the rename itself.
- Runs on one zone take turns. A file that another program has saved, moved or linked to since the run read it is left alone, even if its contents are the same.
- A closed pipe, as after `| head`, ends the run with 141, and later zones aren't rolled. If output is lost in another way, they are, and the run exits with 101.
- If the `--keys` folder is missing, the runtime creates it empty, even for `plan`, and the run exits with 2.
