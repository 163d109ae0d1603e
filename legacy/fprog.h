/* The older module for packed furnace programs. It allocates nothing.
 *
 * A file holds up to 255 programs. Numbers of two bytes have the low byte first.
 *
 *   "FPRG", version (1), program count
 *   for each program:
 *     number (1 to 255, each used once)
 *     name (12 bytes of printable ASCII, padded with spaces)
 *     segment count
 *     its segments, which are numbered from 1
 *   CRC-16/CCITT-FALSE of all that came before (2 bytes)
 *
 * A segment's first byte has its kind in the high four bits, and a detail in the low four.
 *
 *   10 target(2)          heat or cool to target C, at the last rate that was set
 *   11 target(2) rate(2)  the same, at rate C/h, which is at least 1
 *   20                    hold for the last hold time that was set
 *   21 minutes(2)         hold for that long
 *   3g                    switch to gas g, an fp_gas
 *   4e                    wait for event e, an fp_event, however long it takes
 *   50 first times        go back to the earlier segment `first`, `times` more times (0: forever)
 *   60 program            go on with that program, and don't come back
 */
#ifndef FPROG_H
#define FPROG_H

#include <stddef.h>
#include <stdint.h>

#define FP_MAGIC "FPRG"
#define FP_VERSION 1
#define FP_NAME_SIZE 12
#define FP_HEADER_SIZE 6
#define FP_MAX_COUNT 255 /* of programs in a file, and of segments in a program */
#define FP_MAX_FILE_SIZE \
  (FP_HEADER_SIZE + FP_MAX_COUNT * (2 + FP_NAME_SIZE + FP_MAX_COUNT * 5) + 2)

#define FP_INHERIT (-1) /* in place of a rate or a hold time */
#define FP_FOREVER 0    /* in place of a repeat's times */

enum fp_kind { FP_HEAT = 1, FP_HOLD, FP_GAS, FP_WAIT, FP_REPEAT, FP_LINK };
enum fp_gas { FP_AIR, FP_NITROGEN, FP_ARGON, FP_OXYGEN, FP_HYDROGEN, FP_GAS_COUNT };
enum fp_event { FP_OPERATOR, FP_LOAD, FP_EVENT_COUNT };

enum fp_status {
  FP_OK,
  FP_E_VALUE,      /* the writer was given something that the format can't hold */
  FP_E_FULL,       /* the caller's buffer or table of steps is too small */
  FP_E_DAMAGED,    /* the file doesn't follow the format, in any of its programs */
  FP_E_NO_PROGRAM, /* the first program, or one that a link reached, isn't in the file */
  FP_E_UNSET,      /* a segment inherits a setting that none has set */
  FP_E_ENDLESS     /* the firing repeats forever, or links to a program that has already run */
};

uint16_t fp_crc(const uint8_t *data, size_t size);

/* The writer. Begin, then write each program followed by its segments, then finish. After an
 * error the later calls do nothing, and fp_write_finish returns that error. */
struct fp_writer {
  uint8_t *data;
  size_t capacity, size;
  size_t count_at; /* where the current program's segment count is, or 0 before the first */
  uint8_t is_used[FP_MAX_COUNT + 1];
  enum fp_status status;
};

void fp_write_begin(struct fp_writer *w, uint8_t *buffer, size_t capacity);
void fp_write_program(struct fp_writer *w, long number, const char *name);
void fp_write_heat(struct fp_writer *w, long target, long rate);
void fp_write_hold(struct fp_writer *w, long minutes);
void fp_write_gas(struct fp_writer *w, enum fp_gas gas);
void fp_write_wait(struct fp_writer *w, enum fp_event event);
void fp_write_repeat(struct fp_writer *w, long first, long times);
void fp_write_link(struct fp_writer *w, long program);
enum fp_status fp_write_finish(struct fp_writer *w, size_t *size);

/* The expander. A firing starts in air at FP_ROOM_TEMPERATURE, with no rate or hold time set.
 * Settings pass from each step to the next one that runs, across repeats and links. */
#define FP_ROOM_TEMPERATURE 20

struct fp_step {
  uint8_t program, segment;
  uint8_t kind; /* FP_HEAT, FP_HOLD, FP_GAS or FP_WAIT */
  uint8_t gas;
  uint16_t temperature; /* when the step ends */
  uint16_t value;       /* a heat's rate, a hold's minutes or a wait's event */
};

/* Fills `steps` with the firing that begins at `program`, and sets `count`. */
enum fp_status fp_expand(const uint8_t *file, size_t size, uint8_t program, struct fp_step *steps,
                         size_t capacity, size_t *count);

#endif
