// Schedules a line of keys, in which each one takes over from the one before.
import ../key_times { Time, Times, has_passed, last_key_time, or_never }
import ../policy { Policy }
import ../terms { avoids_weekends, iret, is_kept_or_postponed, respects_history, signs_at }
import ../weekend { day }
import ./timeline
import ./timeline_terms { is_prompt, is_removed_safely, is_set_by, retires_safely, starts_safely }

// The first key is signing, and none has retired. Only the last may still lack an activate time.
pub fn is_line(line: [Times], now: Time) -> Bool {
  line.size > 0
    and has_passed(line[0].activate, now)
    and line.all(key => key.is_in_order() and not has_passed(key.inactive, now))
    and (every at in 0..line.size - 1 { line[at].activate is not none })
}

// A line of this many keys can always be scheduled if neither their times nor the present are
// after this. With real policies, it's within a few years of 2106.
pub spec fn horizon(policy: Policy, key_count: Int) -> Int {
  weekends = if policy.weekdays_only { 2 * day * (key_count + 4) } else { 0 }
  last_key_time - policy.lifetime - 3 * iret(policy) - key_count - weekends
}

// Returns the new times of each key in the line.
pub fn schedule(line: [Times], policy: Policy, now: Time) -> List<Times> {
  require is_line(line, now)
  claim if succeeds { result.size == line.size }
  claim if succeeds {
    every key in result { key.is_in_order() }
  }

  claim if succeeds {
    every at in 1..line.size {
      retires_safely(result[at - 1], result[at], policy)
        and is_removed_safely(result[at - 1], result[at], policy)
        and starts_safely(result[at], policy, now)
        and respects_history(line[at - 1], result[at - 1], now)
    }
  }

  claim if succeeds {
    every at in 1..line.size {
      is_prompt(line[at - 1], result[at - 1], line[at], result[at], policy, now)
    }
  }

  claim if succeeds {
    every at in 0..line.size { avoids_weekends(line[at], result[at], policy) }
  }

  claim if now <= horizon(policy, line.size)
      and (every key in line { is_set_by(key, horizon(policy, line.size)) }) {
    succeeds
  }

  // The last key has no successor, so it doesn't retire, even if it was set to.
  claim if succeeds {
    last = result[line.size - 1]
    last.inactive is none
      and last.delete is none
      and is_kept_or_postponed(line[line.size - 1].publish, last.publish, now)
      and is_kept_or_postponed(line[line.size - 1].activate, last.activate, now)
  }

  // The harm that all this is for: from now on, the zone is never without a key that signs.
  claim if succeeds {
    every moment: Int {
      if moment >= now {
        any key in result { signs_at(key, moment) }
      }
    }
  }

  var done = List<Times>(), key = line[0]
  for at in 1..line.size {
    invariant done.size == at - 1
    invariant key.inactive == line[at - 1].inactive and key.delete == line[at - 1].delete
    invariant is_kept_or_postponed(line[at - 1].publish, key.publish, now)
    invariant is_kept_or_postponed(line[at - 1].activate, key.activate, now)
    invariant if at < line.size {
      key.activate is not none and or_never(key.publish) <= or_never(key.activate)
    }

    invariant avoids_weekends(line[at - 1], key, policy)

    // The keys that are done have their final times.
    invariant every i in 0..done.size { respects_history(line[i], done[i], now) }
    invariant every i in 0..done.size { avoids_weekends(line[i], done[i], policy) }

    // So do the hand-overs between them.
    invariant every i in 1..done.size {
      is_prompt(line[i - 1], done[i - 1], line[i], done[i], policy, now)
    }

    invariant at == 1 or is_prompt(line[at - 2], done[at - 2], line[at - 1], key, policy, now)

    // Only the first postponement can be long. Each one after it adds a second, and perhaps a
    // weekend.
    invariant if at < line.size
        and now <= horizon(policy, line.size)
        and (every other in line { is_set_by(other, horizon(policy, line.size)) }) {
      weekends = if policy.weekdays_only { 2 * day * at } else { 0 }
      is_set_by(key, horizon(policy, line.size) + iret(policy) + at - 1 + weekends)
    }

    var successor = line[at]
    timeline.hand_over(edit key, edit successor, policy, now)
    done.push(key)
    key = successor
  }

  done.push(Times { ..key, inactive: none, delete: none })
  done
}
