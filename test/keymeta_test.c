/* Tests of keymeta/, which keymeta.sh builds and runs in an empty folder. */
#include <stdio.h>
#include <stdlib.h>
#include <string.h>
#include <time.h>

#include "keymeta.h"

#define CHECK(condition) \
  ((condition) ? (void)0 : (fprintf(stderr, "line %d: %s\n", __LINE__, #condition), exit(1)))

#define RECORD "example.com. 3600 IN DNSKEY 256 3 13 cHVibGlj\n"
#define KSK_RECORD "example.com. IN DNSKEY 257 3 13 cHVi bGlj\n"
#define HEAD "Private-key-format: v1.3\nAlgorithm: 13 (ECDSAP256SHA256)\nPrivateKey: c2VjcmV0\n"
#define LAST_TIME INT64_C(253402300799)

static keymeta_key key;
static keymeta_ds ds;
static keymeta_file files[KEYMETA_PARTS];
static keymeta_error error;

static void save(const char *path, const char *bytes, size_t size) {
  remove(path); /* Some file systems sync a file that's overwritten, which is slow. */
  FILE *file = fopen(path, "wb");
  CHECK(file && fwrite(bytes, 1, size, file) == size && fclose(file) == 0);
}

static bool read_files(const char *public_path, const char *private_path, keymeta_ds *wanted) {
  for (int part = 0; part < KEYMETA_PARTS; part++) free(files[part].bytes);
  return keymeta_read(public_path, private_path, &key, wanted, files, &error);
}

static bool holds(keymeta_file file, const char *text) {
  return file.size == strlen(text) && !memcmp(file.bytes, text, file.size);
}

static bool reads(const char *public_text, const char *private_text) {
  save("k.key", public_text, strlen(public_text));
  save("k.private", private_text, strlen(private_text));
  if (!read_files("k.key", "k.private", &ds)) return false;
  CHECK(holds(files[KEYMETA_PUBLIC], public_text) && holds(files[KEYMETA_PRIVATE], private_text));
  return true;
}

static bool refuses(const char *public_text, const char *private_text, size_t line,
                    const char *reason) {
  return !reads(public_text, private_text) && error.line == line && strstr(error.reason, reason);
}

/* Copies one of the files that were last read. */
static bool copy(keymeta_part part, const char *target, const int64_t *times) {
  keymeta_file file = files[part];
  return keymeta_copy_with_times(part, file.bytes, file.size, target, times, KEYMETA_UNSET, &error);
}

static bool copies_with_ds(keymeta_part part, const char *source, const int64_t *times,
                           int64_t ds_publish, const char *expected) {
  save("target", "", 0);
  CHECK(keymeta_copy_with_times(part, source, strlen(source), "target", times, ds_publish, &error));

  static char written[20000];
  FILE *file = fopen("target", "rb");
  CHECK(file);
  written[fread(written, 1, sizeof written - 1, file)] = 0;
  fclose(file);
  return !strcmp(written, expected);
}

static bool copies_as(keymeta_part part, const char *source, const int64_t *times,
                      const char *expected) {
  return copies_with_ds(part, source, times, KEYMETA_UNSET, expected);
}

static void test_records(void) {
  CHECK(reads("; a comment\n\n" RECORD, HEAD));
  CHECK(!strcmp(key.zone, "example.com.") && key.ttl == 3600);
  CHECK(key.flags == 256 && key.algorithm == 13 && key.created == KEYMETA_UNSET);
  CHECK(reads(".\tin dnskey 257 3 13 cHVi bGlj", HEAD));
  CHECK(!strcmp(key.zone, ".") && key.ttl == KEYMETA_UNSET && key.flags == 257);

  CHECK(refuses("", HEAD, 0, "no DNSKEY"));
  CHECK(refuses(";\na. IN KEY 256 3 13 cA==\n", HEAD, 2, "isn't a DNSKEY"));
  CHECK(refuses("a. IN DNSKEY 65536 3 13 cA==\n", HEAD, 1, "isn't a DNSKEY"));
  CHECK(refuses("a. 4294967296 IN DNSKEY 256 3 13 cA==\n", HEAD, 1, "isn't a DNSKEY"));
  CHECK(refuses("a. IN DNSKEY 256 3 13\n", HEAD, 1, "isn't a DNSKEY"));
  CHECK(refuses("\xff. IN DNSKEY 256 3 13 cA==\n", HEAD, 1, "isn't a DNSKEY"));

  char long_name[2000];
  sprintf(long_name, "%01024d IN DNSKEY 256 3 13 cA==\n", 0);
  CHECK(refuses(long_name, HEAD, 1, "isn't a DNSKEY"));
  CHECK(reads(long_name + 1, HEAD) && strlen(key.zone) == 1023);
}

static bool reads_key(int flags, int algorithm, const char *public_key) {
  static char record[8000], fields[100];
  sprintf(record, "a. IN DNSKEY %d 3 %d %s", flags, algorithm, public_key);
  sprintf(fields, "Private-key-format: v1.3\nAlgorithm: %d\nPrivateKey: cA==\n", algorithm);
  return reads(record, fields);
}

static void test_public_keys(void) {
  static const char *const good[] = {
      "AQIDBA==",  "A Q  IDB A= =", "\tAQIDBA==\t\r\n", "AQIDBA==;x",
      "AQIDBA== ; a (comment); \xff", "AQIDBA==\n; more",
  };
  for (size_t i = 0; i < sizeof good / sizeof *good; i++) {
    CHECK(reads_key(256, 13, good[i]) && key.tag == 0x0100 + 0x030d + 0x0102 + 0x0304);
  }

  static const char *const bad[] = {
      ";AQID", "=",    "====", "A",        "A===",  "AQ",     "AQ=",       "AQ===", "AQI",
      "AQI==", "AR==", "AQJ=", "AQ==AQ==", "AQID=", "AQ\tID", "AQ\nID",    "AQ-_",  "( AQID )",
      "AQ\rID", "AQI\xff", "\"AQID\"",
  };
  for (size_t i = 0; i < sizeof bad / sizeof *bad; i++) {
    CHECK(!reads_key(256, 13, bad[i]) && error.line == 1 && strstr(error.reason, "public key"));
  }

  static const char with_zero[] = "a. IN DNSKEY 256 3 13 AQI\0";
  save("k.key", with_zero, sizeof with_zero - 1);
  CHECK(!read_files("k.key", "k.private", &ds) && strstr(error.reason, "base64"));

  CHECK(reads_key(256, 1, "AQIDBA==") && key.tag == 0x0203);
  CHECK(reads_key(256, 1, "AQID") && key.tag == 0x0102);
  CHECK(!reads_key(256, 1, "AQI="));

  /* The sum is 0x1ffff, and the second carry is dropped. */
  CHECK(reads_key(256, 13, "///78w==") && key.tag == 0);
}

/* The reference is the code in RFC 4034, appendix B. */
static void test_tags(void) {
  static const char digits[] = "ABCDEFGHIJKLMNOPQRSTUVWXYZabcdefghijklmnopqrstuvwxyz0123456789+/";
  for (size_t size = 5; size < 1100; size++) {
    unsigned char data[1102] = {0};
    for (size_t i = 0; i < size; i++) data[i] = (unsigned char)rand();
    data[2] = 3;
    if (data[3] == 1) data[3] = 13;

    unsigned long ac = 0;
    for (size_t i = 0; i < size; i++) ac += (i & 1) ? data[i] : data[i] << 8;
    ac += (ac >> 16) & 0xFFFF;

    char text[1500] = "", *out = text;
    for (size_t at = 4; at < size; at += 3) {
      long group = (long)data[at] << 16 | data[at + 1] << 8 | data[at + 2];
      for (size_t i = 0; i < 4; i++) {
        *out++ = at + i > size ? '=' : digits[group >> (18 - 6 * i) & 63];
      }
    }
    CHECK(reads_key(data[0] << 8 | data[1], data[3], text) && key.tag == (ac & 0xFFFF));
    CHECK(reads_key(257, 13, text) && ds.key_size == size - 4);
    CHECK(!memcmp(ds.public_key, data + 4, size - 4));
  }
}

static void test_fields(void) {
  CHECK(reads(RECORD,
              HEAD "\r\n publish:\t19700101000000\r\nSyncPublish: x\nACTIVATE: 19700101000001"));
  CHECK(key.times[KEYMETA_PUBLISH] == 0 && key.times[KEYMETA_ACTIVATE] == 1);
  CHECK(key.times[KEYMETA_INACTIVE] == KEYMETA_UNSET && key.times[KEYMETA_DELETE] == KEYMETA_UNSET);

  /* Only the private file's times count. */
  CHECK(reads("; Publish: 20270101000000\n" RECORD, HEAD));
  CHECK(key.times[KEYMETA_PUBLISH] == KEYMETA_UNSET);

  CHECK(refuses(RECORD, HEAD "Publish 20270101000000\n", 4, "isn't a field"));
  CHECK(refuses(RECORD, HEAD "Publish: 20270101000000\nPublish: 20270101000000\n", 5, "twice"));
  CHECK(refuses(RECORD, "Private-key-format: v1.2\n", 1, "v1.3"));
  CHECK(refuses(RECORD, "Private-key-format: v1.3\nAlgorithm: 8 (RSASHA256)\n", 2, "algorithm"));
  CHECK(refuses(RECORD, "Private-key-format: v1.3\nAlgorithm: 13\nExternal:\n", 0,
                "no private key"));
  CHECK(refuses(RECORD, "Private-key-format: v1.3\nPrivateKey: cA==\n", 0, "no Algorithm"));
  CHECK(refuses(RECORD, "", 0, "no Private-key-format"));

  CHECK(reads(RECORD, "Private-key-format: v1.10\nAlgorithm: 13\nLabel: pkcs11:object=a\n"));
  CHECK(refuses(RECORD, "Private-key-format: v2.3\n", 1, "v1.3"));
  CHECK(refuses(RECORD, "Private-key-format: v1.3\nAlgorithm: 13\nPrivateKey:\n", 0,
                "no private key"));
}

static void test_bad_times(void) {
  static const char *const bad[] = {
      "",               "none",           "-1",             "2027010100000",  "202701010000000",
      "20270001000000", "20271301000000", "20270100000000", "20270229000000", "21000229000000",
      "20270101240000", "20270101006000", "20270101000060", "-0270101000000", "20270101000000.5",
  };
  for (size_t i = 0; i < sizeof bad / sizeof *bad; i++) {
    char text[200];
    sprintf(text, HEAD "Publish: %s\n", bad[i]);
    CHECK(refuses(RECORD, text, 4, "isn't a valid"));
  }
  CHECK(refuses(RECORD, HEAD "Publish: 19691231235959\n", 4, "before 1970"));

  static const char *const names[] = {"Publish", "Activate", "Inactive", "Delete"};
  char text[400] = HEAD;
  for (size_t i = 0; i < 4; i++) {
    char *end = strchr(text, 0);
    sprintf(end, "%s: 21060207062816\n", names[i]);
    CHECK(refuses(RECORD, text, 4 + i, "after 2106"));
    sprintf(end, "%s: 21060207062815\n", names[i]);
    CHECK(reads(RECORD, text) && key.times[i] == UINT32_MAX);
  }
}

static bool reads_without_ds(void) {
  return read_files("k.key", "k.private", NULL) && !key.ds;
}

static void test_ds(void) {
  CHECK(reads(KSK_RECORD, HEAD "dspublish: 21060207062815\n"));
  CHECK(key.ds == &ds && ds.publish == UINT32_MAX && key.times[KEYMETA_PUBLISH] == KEYMETA_UNSET);
  CHECK(reads("; DSPublish: 20270101000000\n" KSK_RECORD, HEAD) && ds.publish == KEYMETA_UNSET);

  /* These only matter in a key-signing key that's to be rolled. */
  static const char *const bad[] = {
      HEAD "\nDSPublish: soon\n",
      HEAD "\nDSPublish: 19691231235959\n",
      HEAD "\nDSPublish: 21060207062816\n",
      HEAD "DSPublish: 20270101000000\nDSPublish: 20270101000000\n",
  };
  for (size_t i = 0; i < sizeof bad / sizeof *bad; i++) {
    CHECK(refuses(KSK_RECORD, bad[i], 5, "the time") && reads_without_ds());
    CHECK(reads(RECORD, bad[i]) && !key.ds);
  }

  /* 87,376 digits of base64 are 65,532 bytes. */
  static char record[90000];
  int size = sprintf(record, "a. IN DNSKEY 257 3 13 %087376d", 0);
  CHECK(refuses(record, HEAD, 1, "too long") && reads_without_ds());
  record[size - 1] = '=';
  CHECK(reads(record, HEAD) && ds.key_size == 65531);
}

/* Tries every way to give each of the four fields one of three times, or none. */
static void test_order(void) {
  static const char *const names[] = {"Publish", "Activate", "Inactive", "Delete"};
  for (int choices = 0; choices < 256; choices++) {
    char text[400] = HEAD;
    int second[4];
    for (int i = 0; i < 4; i++) {
      second[i] = choices >> (2 * i) & 3;
      if (second[i] < 3) sprintf(strchr(text, 0), "%s: 2027010100000%d\n", names[i], second[i]);
    }
    bool is_sorted = second[0] <= second[1] && second[1] <= second[2] && second[2] <= second[3];
    CHECK(is_sorted ? reads(RECORD, text) : refuses(RECORD, text, 0, "out of order"));
  }
}

static void test_copies(void) {
  const int64_t all[] = {0, 1, 86400, LAST_TIME};
  const int64_t first[] = {0, KEYMETA_UNSET, KEYMETA_UNSET, KEYMETA_UNSET};
  CHECK(copies_as(KEYMETA_PRIVATE, HEAD "delete: 1\n Publish: 2\nSyncPublish: 3\n", all,
                  HEAD "SyncPublish: 3\nPublish: 19700101000000\nActivate: 19700101000001\n"
                       "Inactive: 19700102000000\nDelete: 99991231235959\n"));
  CHECK(copies_as(KEYMETA_PRIVATE, "A: 1\r\nInactive: 2\r\nB: 3", first,
                  "A: 1\r\nB: 3\r\nPublish: 19700101000000\r\n"));
  CHECK(copies_as(KEYMETA_PUBLIC, "; Delete: 1\n; Created: 2\n; Delete me\n" RECORD "; end", first,
                  "; Created: 2\n; Delete me\n"
                  "; Publish: 19700101000000 (Thu Jan  1 00:00:00 1970)\n" RECORD "; end"));

  CHECK(copies_as(KEYMETA_PRIVATE, "DSPublish: x\n", first,
                  "DSPublish: x\nPublish: 19700101000000\n"));
  CHECK(copies_with_ds(KEYMETA_PRIVATE, "dspublish: x\r\nDSRemoved: 1", first, UINT32_MAX,
                       "DSRemoved: 1\r\nPublish: 19700101000000\r\nDSPublish: 21060207062815\r\n"));
  CHECK(copies_with_ds(KEYMETA_PUBLIC, "; DSPublish: 1\n" RECORD, first, 0,
                       "; DSPublish: 1\n"
                       "; Publish: 19700101000000 (Thu Jan  1 00:00:00 1970)\n" RECORD));

  static char long_line[10000], expected[11000];
  sprintf(long_line, "Modulus: %09000d\n", 0);
  sprintf(expected, "%sPublish: 19700101000000\n", long_line);
  CHECK(copies_as(KEYMETA_PRIVATE, long_line, first, expected));

  sprintf(expected, HEAD "%s", long_line);
  CHECK(reads(RECORD, expected));
  CHECK(!copy(KEYMETA_PRIVATE, "missing", all));
  CHECK(!strcmp(error.path, "missing") && !fopen("missing", "rb"));
  CHECK(!copy(KEYMETA_PRIVATE, "/dev/full", all));

  /* A file of the usual size fits in the buffer, so only closing it finds that the disk is full. */
  CHECK(reads(RECORD, HEAD));
  CHECK(!copy(KEYMETA_PRIVATE, "/dev/full", all));
}

static void check_date(int64_t seconds) {
  time_t moment = (time_t)seconds;
  char text[200];
  strftime(text, sizeof text, HEAD "Created: %Y%m%d%H%M%S\n", gmtime(&moment));
  CHECK(reads(RECORD, text) && key.created == seconds);
  strftime(text, sizeof text, HEAD "Publish: %Y%m%d%H%M%S\n", gmtime(&moment));
  CHECK(seconds > UINT32_MAX ? refuses(RECORD, text, 4, "after 2106")
                             : reads(RECORD, text) && key.times[KEYMETA_PUBLISH] == seconds);

  const int64_t times[] = {seconds, KEYMETA_UNSET, KEYMETA_UNSET, KEYMETA_UNSET};
  CHECK(copies_as(KEYMETA_PRIVATE, HEAD, times, text));
  strftime(text, sizeof text, "; Publish: %Y%m%d%H%M%S (%a %b %e %T %Y)\n" RECORD, gmtime(&moment));
  CHECK(copies_as(KEYMETA_PUBLIC, RECORD, times, text));
}

/* The C library's own calendar is the reference. */
static void test_dates(void) {
  for (int64_t day = 0; day < 4 * 366; day++) check_date(day * 86400);
  for (int64_t seconds = 0; seconds < LAST_TIME; seconds += 86399993) check_date(seconds);
  check_date(951782400);  /* 29 February 2000 */
  check_date(4107542400); /* 1 March 2100 */
  check_date(LAST_TIME);
}

/* Whatever can be read can be given new times, and then reads back with those. */
static void check_damaged(const char *path, const char *bytes, size_t size) {
  const int64_t times[] = {1, 2, 3, KEYMETA_UNSET};
  save(path, bytes, size);
  if (!read_files("k.key", "k.private", &ds)) return;

  save("new.key", "", 0);
  save("new.private", "", 0);
  CHECK(copy(KEYMETA_PUBLIC, "new.key", times));
  CHECK(copy(KEYMETA_PRIVATE, "new.private", times));
  CHECK(read_files("new.key", "new.private", &ds));
  CHECK(!memcmp(key.times, times, sizeof times));
}

/* Tries every cut, and some changes to every byte, including to a zero. */
static void test_damage(const char *path, const char *text) {
  static const char new_bytes[] = "\n :;9\xff";
  CHECK(reads(RECORD, HEAD));
  size_t size = strlen(text);
  for (size_t at = 0; at < size; at++) {
    check_damaged(path, text, at);
    for (size_t i = 0; i < sizeof new_bytes; i++) {
      char damaged[400];
      strcpy(damaged, text)[at] = new_bytes[i];
      check_damaged(path, damaged, size);
    }
  }
}

int main(void) {
  test_records();
  test_public_keys();
  test_tags();
  test_fields();
  test_bad_times();
  test_ds();
  test_order();
  test_copies();
  test_dates();
  test_damage("k.key", "; Publish: 20270101000000\n" RECORD);
  test_damage("k.private", HEAD "Publish: 20270101000000\nActivate: 20270102000000\n");
  return 0;
}
