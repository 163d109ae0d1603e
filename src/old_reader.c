// The glue between old_reader.stet and the older expander.
// files: legacy
// cc: -Ilegacy legacy/fp_expand.c legacy/fp_crc.c
#include <stdlib.h>
#include "fprog.h"
#include "stet.h"

static const Gas gases[] = {
  [FP_AIR] = Gas_air,       [FP_NITROGEN] = Gas_nitrogen, [FP_ARGON] = Gas_argon,
  [FP_OXYGEN] = Gas_oxygen, [FP_HYDROGEN] = Gas_hydrogen,
};
static const Event events[] = {[FP_OPERATOR] = Event_operator, [FP_LOAD] = Event_load};

static Action action_of(struct fp_step step) {
  switch (step.kind) {
    case FP_HEAT: return (Action){.kind = Action_ramp, .ramp = step.value};
    case FP_HOLD: return (Action){.kind = Action_hold, .hold = step.value};
    case FP_GAS: return (Action){.kind = Action_switch_gas};
    case FP_WAIT: return (Action){.kind = Action_wait, .wait = events[step.value]};
    default: abort();
  }
}

static OldRefusal refusal_of(enum fp_status status) {
  switch (status) {
    case FP_E_DAMAGED: return OldRefusal_damaged;
    case FP_E_NO_PROGRAM: return OldRefusal_no_program;
    case FP_E_UNSET: return OldRefusal_unset;
    case FP_E_ENDLESS: return OldRefusal_endless;
    case FP_E_FULL: return OldRefusal_too_long;
    default: abort();
  }
}

static StetOutcome old_reader_expand(Bytes file, int64_t first, int64_t limit, StetOutcome ok(StepList result)) {
  struct fp_step *table = stet_allocate(limit * sizeof *table);
  size_t count;
  enum fp_status status = fp_expand(file.data, file.size, (uint8_t)first, table, limit, &count);
  if (status != FP_OK) return fail_with_OldRefusal(refusal_of(status));

  Step *steps = stet_allocate(count * sizeof *steps);
  for (size_t i = 0; i < count; i++) {
    steps[i] = (Step){
      .place = {.program = table[i].program, .segment = table[i].segment},
      .action = action_of(table[i]),
      .temperature = table[i].temperature,
      .gas = gases[table[i].gas],
    };
  }
  return ok((StepList){steps, count});
}
