#include "keymeta.h"

#include <ctype.h>
#include <errno.h>
#include <stdio.h>
#include <stdlib.h>
#include <string.h>
#include <time.h>

#define SECONDS_PER_DAY 86400
#define KEY_SIGNING_FLAGS 257

static const char *const event_names[KEYMETA_EVENTS] = {
    "Publish", "Activate", "Inactive", "Delete"};
static const char ds_publish_name[] = "DSPublish";

static bool fail(keymeta_error *error, const char *path, size_t line, const char *reason) {
  *error = (keymeta_error){path, line, reason};
  return false;
}

/* Text */

/* A part of a file, which may have any bytes in it. */
typedef struct {
  const char *start, *end;
} span;

static size_t size_of(span text) { return (size_t)(text.end - text.start); }
static bool is_empty(span text) { return text.start == text.end; }
static bool is_blank(char c) { return c == ' ' || c == '\t' || c == '\r' || c == '\n'; }

static span trim(span text) {
  while (!is_empty(text) && is_blank(*text.start)) text.start++;
  while (!is_empty(text) && is_blank(text.end[-1])) text.end--;
  return text;
}

/* Removes and returns the text up to and including the separator, or all of it if there's none. */
static span take_through(span *text, char separator) {
  span taken = {text->start, text->start};
  while (taken.end < text->end && *taken.end++ != separator) continue;
  text->start = taken.end;
  return taken;
}

static span take_word(span *text) {
  *text = trim(*text);
  span word = {text->start, text->start};
  while (word.end < text->end && !is_blank(*word.end)) word.end++;
  text->start = word.end;
  return word;
}

/* Removes "Name:" from the front of a line, and returns the name. It's empty if there's none. */
static span take_field_name(span *line) {
  span name = take_through(line, ':');
  name.end = !is_empty(name) && name.end[-1] == ':' ? name.end - 1 : name.start;
  *line = trim(*line);
  return trim(name);
}

/* BIND ignores case in the names of fields, classes and types. */
static bool is_word(span text, const char *word) {
  if (size_of(text) != strlen(word)) return false;
  for (size_t i = 0; word[i]; i++) {
    if (tolower((unsigned char)text.start[i]) != tolower((unsigned char)word[i])) return false;
  }
  return true;
}

static bool parse_number(span text, int64_t most, int64_t *number) {
  int64_t value = 0;
  if (is_empty(text)) return false;
  for (const char *c = text.start; c < text.end; c++) {
    if (*c < '0' || *c > '9') return false;
    value = value * 10 + (*c - '0');
    if (value > most) return false;
  }
  *number = value;
  return true;
}

/* Returns the event that a field sets, or KEYMETA_EVENTS for any other field. */
static int event_named(span name) {
  int event = 0;
  while (event < KEYMETA_EVENTS && !is_word(name, event_names[event])) event++;
  return event;
}

/* Dates. The standard library only converts them in local time, and time_t may end in 2038. */

static int days_in_month(int64_t year, int64_t month) {
  static const int days[12] = {31, 28, 31, 30, 31, 30, 31, 31, 30, 31, 30, 31};
  bool is_leap = year % 4 == 0 && (year % 100 != 0 || year % 400 == 0);
  return days[month - 1] + (month == 2 && is_leap);
}

/* Counts from 1970, and needs a year that isn't before it. */
static int64_t days_before_year(int64_t year) {
  int64_t leap_years = (year - 1) / 4 - (year - 1) / 100 + (year - 1) / 400;
  return (year - 1970) * 365 + leap_years - (1969 / 4 - 1969 / 100 + 1969 / 400);
}

static bool digits_at(span text, int at, int count, int64_t most, int64_t *number) {
  return parse_number((span){text.start + at, text.start + at + count}, most, number);
}

/* This and the other parsers return the reason that they failed, or NULL. */
static const char *parse_time(span text, int64_t *time) {
  int64_t year, month, day, hour, minute, second;
  if (size_of(text) != 14 || !digits_at(text, 0, 4, 9999, &year) ||
      !digits_at(text, 4, 2, 12, &month) || month == 0 ||
      !digits_at(text, 6, 2, days_in_month(year, month), &day) || day == 0 ||
      !digits_at(text, 8, 2, 23, &hour) || !digits_at(text, 10, 2, 59, &minute) ||
      !digits_at(text, 12, 2, 59, &second)) {
    return "the time isn't a valid YYYYMMDDHHMMSS";
  }
  if (year < 1970) return "the time is before 1970";

  int64_t days = days_before_year(year) + day - 1;
  while (--month > 0) days += days_in_month(year, month);
  *time = days * SECONDS_PER_DAY + hour * 3600 + minute * 60 + second;
  return NULL;
}

/* Reading */

/* Reads a file into `contents`, which starts empty. */
static bool load(const char *path, keymeta_file *contents, keymeta_error *error) {
  FILE *file = fopen(path, "rb");
  if (!file) return fail(error, path, 0, strerror(errno));

  size_t room = 0;
  const char *reason = NULL;
  while (!reason && contents->size == room) {
    char *grown = room < SIZE_MAX / 4 ? realloc(contents->bytes, room = room * 2 + 4096) : NULL;
    if (grown) {
      contents->bytes = grown;
      contents->size += fread(grown + contents->size, 1, room - contents->size, file);
      if (ferror(file)) reason = strerror(errno);
    } else {
      reason = "it's too large to hold in memory";
    }
  }
  fclose(file);
  return !reason || fail(error, path, 0, reason);
}

static bool is_record(span line) {
  line = trim(line);
  return !is_empty(line) && *line.start != ';';
}

/* Parses "ZONE [TTL] [IN] DNSKEY FLAGS 3 ALGORITHM", and leaves the public key in the line. */
static bool take_record_head(span *line, keymeta_key *key) {
  span zone = take_word(line);
  if (size_of(zone) >= sizeof key->zone) return false;
  for (size_t i = 0; i < size_of(zone); i++) {
    if (zone.start[i] < '!' || zone.start[i] > '~') return false;
    key->zone[i] = zone.start[i];
  }

  span word = take_word(line);
  if (parse_number(word, UINT32_MAX, &key->ttl)) word = take_word(line);
  if (is_word(word, "IN")) word = take_word(line);

  int64_t flags, algorithm;
  if (!is_word(word, "DNSKEY") || !parse_number(take_word(line), UINT16_MAX, &flags) ||
      !is_word(take_word(line), "3") || !parse_number(take_word(line), UINT8_MAX, &algorithm)) {
    return false;
  }
  key->flags = (uint16_t)flags;
  key->algorithm = (uint8_t)algorithm;
  if (flags != KEY_SIGNING_FLAGS) key->ds = NULL;
  return !is_empty(trim(*line));
}

/* Decodes the public key, and works out the record's key tag as in RFC 4034, appendix B. */
static const char *parse_public_key(span text, keymeta_key *key) {
  static const char digits[] = "ABCDEFGHIJKLMNOPQRSTUVWXYZabcdefghijklmnopqrstuvwxyz0123456789+/";
  static const char not_base64[] = "the public key isn't base64";
  const char *comment = memchr(text.start, ';', size_of(text));
  text = trim((span){text.start, comment ? comment : text.end});

  uint64_t sum = (uint64_t)key->flags + (3 << 8) + key->algorithm;
  uint32_t bits = 0, last_bytes = 0;
  size_t bit_count = 0, size = 0, padding = 0;
  for (const char *c = text.start; c < text.end; c++) {
    if (*c == '=') padding++;
    if (*c == '=' || *c == ' ') continue;
    const char *digit = memchr(digits, *c, sizeof digits - 1);
    if (!digit || padding > 0) return not_base64;
    bits = bits << 6 | (uint32_t)(digit - digits);
    bit_count += 6;
    if (bit_count < 8) continue;

    bit_count -= 8;
    uint32_t byte = bits >> bit_count;
    bits -= byte << bit_count;
    if (key->ds) {
      if (size == KEYMETA_MOST_KEY_BYTES) return "the public key is too long for a record";
      key->ds->public_key[size] = (uint8_t)byte;
      key->ds->key_size = size + 1;
    }
    sum += size++ % 2 == 0 ? byte << 8 : byte;
    last_bytes = last_bytes << 8 | byte;
  }

  /* Each = stands for two bits that are left over, which have to be zero. */
  if (padding > 2 || bit_count != 2 * padding || bits != 0) return not_base64;

  /* Appendix B.1: an RSA/MD5 key's tag is the two bytes before its last. */
  bool is_rsa_md5 = key->algorithm == 1;
  if (size < (is_rsa_md5 ? 3 : 1)) return "the public key is too short to have a tag";
  key->tag = (uint16_t)(is_rsa_md5 ? last_bytes >> 8 : sum + (sum >> 16));
  return NULL;
}

static bool parse_public(const char *path, span rest, keymeta_key *key, keymeta_error *error) {
  for (size_t number = 1; !is_empty(rest); number++) {
    span line = take_through(&rest, '\n');
    if (!is_record(line)) continue;
    const char *reason =
        take_record_head(&line, key) ? parse_public_key(line, key) : "this isn't a DNSKEY record";
    return !reason || fail(error, path, number, reason);
  }
  return fail(error, path, 0, "it has no DNSKEY record");
}

/* BIND publishes and signs with a key in an older format at once, so one of those would look like a
 * spare here while it was in use. */
static bool format_has_times(span version) {
  int64_t minor;
  return is_word(take_through(&version, '.'), "v1.") && parse_number(version, INT32_MAX, &minor) &&
         minor >= 3;
}

typedef struct {
  bool format, algorithm, secret;
} fields_seen;

/* Returns where a field's time is kept, or NULL if it isn't one that's read. */
static int64_t *time_named(span name, keymeta_key *key) {
  int event = event_named(name);
  if (event < KEYMETA_EVENTS) return &key->times[event];
  if (is_word(name, "Created")) return &key->created;
  return key->ds && is_word(name, ds_publish_name) ? &key->ds->publish : NULL;
}

static const char *parse_field(span line, keymeta_key *key, fields_seen *seen) {
  span name = take_field_name(&line);
  if (is_empty(name)) return "this isn't a field, such as Name: value";

  int64_t *time = time_named(name, key);
  if (time) {
    const char *reason =
        *time == KEYMETA_UNSET ? parse_time(line, time) : "the time is given twice";
    if (reason || time == &key->created) return reason;
    return *time > KEYMETA_LAST_TIME ? "the time is after 2106-02-07T06:28:15Z" : NULL;
  }

  if (is_word(name, "Private-key-format")) {
    seen->format = true;
    if (!format_has_times(line)) return "the format has to be v1.3 or a later v1";
  } else if (is_word(name, "Algorithm")) {
    int64_t algorithm;
    seen->algorithm = true;
    if (!parse_number(take_word(&line), UINT8_MAX, &algorithm) || algorithm != key->algorithm) {
      return "the algorithm isn't the DNSKEY record's";
    }
  } else if (is_word(name, "PrivateKey") || is_word(name, "PrivateExponent") ||
             is_word(name, "Label") /* The key is in a hardware module. */) {
    if (!is_empty(line)) seen->secret = true;
  }
  return NULL;
}

static const char *find_disorder(const int64_t times[KEYMETA_EVENTS]) {
  static const char *const reasons[KEYMETA_EVENTS] = {
      NULL,
      "its times are out of order: Activate needs a Publish at or before it",
      "its times are out of order: Inactive needs an Activate at or before it",
      "its times are out of order: Delete needs an Inactive at or before it",
  };
  for (int event = 1; event < KEYMETA_EVENTS; event++) {
    if (times[event] == KEYMETA_UNSET) continue;
    if (times[event - 1] == KEYMETA_UNSET || times[event] < times[event - 1]) return reasons[event];
  }
  return NULL;
}

static bool parse_private(const char *path, span rest, keymeta_key *key, keymeta_error *error) {
  fields_seen seen = {false, false, false};
  for (size_t number = 1; !is_empty(rest); number++) {
    span line = trim(take_through(&rest, '\n'));
    const char *reason = is_empty(line) ? NULL : parse_field(line, key, &seen);
    if (reason) return fail(error, path, number, reason);
  }

  if (!seen.format) return fail(error, path, 0, "it has no Private-key-format");
  if (!seen.algorithm) return fail(error, path, 0, "it has no Algorithm");
  if (!seen.secret) return fail(error, path, 0, "it has no private key");
  const char *disorder = find_disorder(key->times);
  return !disorder || fail(error, path, 0, disorder);
}

typedef bool parser(const char *path, span contents, keymeta_key *key, keymeta_error *error);

static bool read_with(parser *parse, const char *path, keymeta_file *file, keymeta_key *key,
                      keymeta_error *error) {
  return load(path, file, error) &&
         parse(path, (span){file->bytes, file->bytes + file->size}, key, error);
}

bool keymeta_read(const char *public_path, const char *private_path, keymeta_key *key,
                  keymeta_ds *ds, keymeta_file files[KEYMETA_PARTS], keymeta_error *error) {
  files[KEYMETA_PUBLIC] = files[KEYMETA_PRIVATE] = (keymeta_file){NULL, 0};
  *key = (keymeta_key){.ttl = KEYMETA_UNSET, .created = KEYMETA_UNSET, .ds = ds};
  if (ds) ds->publish = KEYMETA_UNSET;
  for (int event = 0; event < KEYMETA_EVENTS; event++) key->times[event] = KEYMETA_UNSET;
  return read_with(parse_public, public_path, &files[KEYMETA_PUBLIC], key, error) &&
         read_with(parse_private, private_path, &files[KEYMETA_PRIVATE], key, error);
}

/* Writing */

static struct tm calendar_time(int64_t time) {
  int64_t days = time / SECONDS_PER_DAY, year = 1970 + days / 366, month = 1;
  int seconds = (int)(time % SECONDS_PER_DAY);
  while (days_before_year(year + 1) <= days) year++;

  int day = (int)(days - days_before_year(year));
  while (day >= days_in_month(year, month)) day -= days_in_month(year, month++);
  return (struct tm){
      .tm_year = (int)year - 1900,
      .tm_mon = (int)month - 1,
      .tm_mday = day + 1,
      .tm_wday = (int)((days + 4) % 7), /* 1970 began on a Thursday. */
      .tm_hour = seconds / 3600,
      .tm_min = seconds / 60 % 60,
      .tm_sec = seconds % 60,
  };
}

static void put_time(FILE *out, keymeta_part part, const char *name, int64_t seconds,
                     const char *newline) {
  if (seconds == KEYMETA_UNSET) return;
  struct tm time = calendar_time(seconds);
  char digits[32], words[64];
  strftime(digits, sizeof digits, "%Y%m%d%H%M%S", &time);
  if (part == KEYMETA_PUBLIC) {
    strftime(words, sizeof words, "%a %b %e %H:%M:%S %Y", &time);
    fprintf(out, "; %s: %s (%s)%s", name, digits, words, newline);
  } else {
    fprintf(out, "%s: %s%s", name, digits, newline);
  }
}

static bool is_replaced(keymeta_part part, span line, int64_t ds_publish) {
  if (part == KEYMETA_PUBLIC) take_through(&line, ';');
  span name = take_field_name(&line);
  return event_named(name) < KEYMETA_EVENTS ||
         (ds_publish != KEYMETA_UNSET && is_word(name, ds_publish_name));
}

/* As in BIND's own files, the times go above the DNSKEY record, or last in the private file. */
static void put_file(FILE *out, keymeta_part part, span rest, const int64_t times[KEYMETA_EVENTS],
                     int64_t ds_publish) {
  const char *newline = "\n";
  bool is_line_open = false;
  while (!is_empty(rest)) {
    span after = rest, line = take_through(&after, '\n');
    if (size_of(line) >= 2 && !memcmp(line.end - 2, "\r\n", 2)) newline = "\r\n";
    if (part == KEYMETA_PUBLIC && is_record(line)) break;
    rest = after;
    if (is_replaced(part, line, ds_publish)) continue;
    fwrite(line.start, 1, size_of(line), out);
    is_line_open = line.end[-1] != '\n';
  }

  if (is_line_open) fputs(newline, out);
  for (int event = 0; event < KEYMETA_EVENTS; event++) {
    put_time(out, part, event_names[event], times[event], newline);
  }
  put_time(out, part, ds_publish_name, ds_publish, newline);
  fwrite(rest.start, 1, size_of(rest), out);
}

bool keymeta_copy_with_times(keymeta_part part, const char *bytes, size_t size,
                             const char *target_path, const int64_t times[KEYMETA_EVENTS],
                             int64_t ds_publish, keymeta_error *error) {
  FILE *out = fopen(target_path, "r+b"); /* This mode never creates a file. */
  bool is_written = out != NULL;
  if (out) {
    span contents = {bytes, bytes + size};
    put_file(out, part, contents, times, part == KEYMETA_PRIVATE ? ds_publish : KEYMETA_UNSET);
    is_written = !ferror(out);
    if (fclose(out) != 0) is_written = false;
  }
  return is_written || fail(error, target_path, 0, strerror(errno));
}
