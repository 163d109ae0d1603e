// The glue between old_writer.stet and the older segment writer.
// files: legacy
// cc: -Ilegacy legacy/fp_write.c legacy/fp_crc.c
#include <string.h>
#include "fprog.h"
#include "stet.h"

static const enum fp_gas gases[] = {
  [Gas_air] = FP_AIR,       [Gas_nitrogen] = FP_NITROGEN, [Gas_argon] = FP_ARGON,
  [Gas_oxygen] = FP_OXYGEN, [Gas_hydrogen] = FP_HYDROGEN,
};
static const enum fp_event events[] = {[Event_operator] = FP_OPERATOR, [Event_load] = FP_LOAD};

static long or_inherit(IntOrNone setting) { return setting.is_some ? setting.value : FP_INHERIT; }

static void write_instruction(struct fp_writer *writer, Instruction it) {
  switch (it.kind) {
    case Instruction_heat: fp_write_heat(writer, it.heat.target, or_inherit(it.heat.rate)); break;
    case Instruction_hold: fp_write_hold(writer, or_inherit(it.hold)); break;
    case Instruction_switch_gas: fp_write_gas(writer, gases[it.switch_gas]); break;
    case Instruction_wait: fp_write_wait(writer, events[it.wait]); break;
  }
}

static void write_segment(struct fp_writer *writer, Segment it) {
  switch (it.kind) {
    case Segment_run: write_instruction(writer, it.run); break;
    case Segment_repeat: fp_write_repeat(writer, it.repeat.first, it.repeat.times); break;
    case Segment_repeat_forever: fp_write_repeat(writer, it.repeat_forever, FP_FOREVER); break;
    case Segment_link: fp_write_link(writer, it.link); break;
  }
}

static StetOutcome old_writer_pack(ProgramList programs, StetOutcome ok(Bytes result)) {
  uint8_t *buffer = stet_allocate(FP_MAX_FILE_SIZE);
  struct fp_writer writer;
  fp_write_begin(&writer, buffer, FP_MAX_FILE_SIZE);
  for (size_t i = 0; i < programs.size; i++) {
    Program program = programs.data[i];
    if (strlen(program.name.data) != program.name.size) return fail_with_Unwritable((Unwritable){0});
    fp_write_program(&writer, program.number, program.name.data);
    for (size_t j = 0; j < program.segments.size; j++) write_segment(&writer, program.segments.data[j]);
  }

  size_t size;
  if (fp_write_finish(&writer, &size) != FP_OK) return fail_with_Unwritable((Unwritable){0});
  return ok((Bytes){buffer, size});
}
