// A stand-in for the audio daemon. It plays a short meeting, and prints the plan where a real daemon
// would set its mixer and light its consoles.
#include <stdio.h>
#include <stdlib.h>
#include "switchboard.h"

enum { CHAIR, ELDER, ANNE, BENOIT, IDA, TINA };

static const char *const people[] = {"Chair", "Elder", "Anne", "Benoit", "Ida", "Tina"};
static const char *const languages[] = {
  [switchboard_Language_english] = "English",
  [switchboard_Language_french] = "French",
  [switchboard_Language_indigenous] = "Inuktitut",
};
static const char *const reasons[] = {
  [switchboard_Reason_not_offered] = "not offered",
  [switchboard_Reason_no_speaker] = "no speaker",
  [switchboard_Reason_undeclared] = "language not declared",
  [switchboard_Reason_no_interpreter] = "no interpreter",
  [switchboard_Reason_waiting] = "waiting",
};

static const switchboard_Duration second = 1000 * 1000;
static const switchboard_Duration minute = 60 * 1000 * 1000;

static void die(const char *what, int code) {
  fprintf(stderr, "The switchboard refused %s, with code %d.\n", what, code);
  exit(1);
}

static void report(switchboard_Switchboard *board, switchboard_Event event) {
  switchboard_NothingOrRefusal answer = switchboard_Switchboard_report(board, &event);
  if (answer.kind == switchboard_NothingOrRefusal_failed) die("an event", answer.failed);
}

#define REPORT(board, name, ...) \
  report(board, (switchboard_Event){.kind = switchboard_Event_##name, .name = __VA_ARGS__})

static void pass_time(switchboard_Switchboard *board, switchboard_Duration elapsed) {
  switchboard_NothingOrBadTime answer = switchboard_Switchboard_pass_time(board, elapsed);
  if (answer.kind == switchboard_NothingOrBadTime_failed) die("the time", answer.failed);
}

// Returns how long the daemon may sleep if no event comes. A channel changes hands when someone's time
// left runs out, so the usual tick of a second mustn't overshoot that.
static switchboard_Duration next_tick(const switchboard_Plan *plan) {
  switchboard_Duration tick = second;
  for (size_t i = 0; i < plan->seats.size; i++) {
    switchboard_CountdownOrNone finishing = plan->seats.data[i].finishing;
    if (finishing.is_some && finishing.value.time_left < tick) tick = finishing.value.time_left;
  }
  return tick;
}

// Ticks as a daemon's timer would, until an interpreter has stopped finishing.
static void let_finish(switchboard_Switchboard *board, uint32_t mic) {
  for (;;) {
    switchboard_Plan plan = switchboard_Switchboard_plan(board);
    switchboard_Duration tick = next_tick(&plan);
    bool is_finishing = false;
    for (size_t i = 0; i < plan.seats.size; i++) {
      if (plan.seats.data[i].mic == mic) is_finishing = plan.seats.data[i].finishing.is_some;
    }
    switchboard_drop_Plan(&plan);

    if (!is_finishing) return;
    pass_time(board, tick);  // A real daemon sleeps, and passes the time that its clock measured.
  }
}

static void join(switchboard_Switchboard *board, uint32_t mic, switchboard_Languages has) {
  REPORT(board, joined, {.mic = mic, .understands = has, .speaks = has});
}

static void print_channel(const char *language, switchboard_Feed feed) {
  printf("  %-9s  ", language);
  switch (feed.kind) {
    case switchboard_Feed_floor: printf("%s, on the floor\n", people[feed.floor]); break;
    case switchboard_Feed_direct: printf("%s, direct\n", people[feed.direct]); break;
    case switchboard_Feed_relay: printf("%s, by relay\n", people[feed.relay]); break;
    case switchboard_Feed_finishing: printf("%s, finishing\n", people[feed.finishing]); break;
    case switchboard_Feed_unserved: printf("UNSERVED: %s\n", reasons[feed.unserved]); break;
  }
}

static void print_seat(switchboard_Seat seat) {
  printf("    %s hears %s", people[seat.mic], seat.hears.is_some ? people[seat.hears.value] : "silence");
  if (seat.job.is_some) printf(", %s into %s", languages[seat.job.value.from], languages[seat.job.value.into]);
  if (seat.choice.is_some) printf("  [chose %s]", languages[seat.choice.value]);
  if (seat.finishing.is_some) {
    switchboard_Countdown countdown = seat.finishing.value;
    printf("  [finishing on %s, %g s left]", languages[countdown.channel], (double)countdown.time_left / second);
  }

  switchboard_Prompt prompt = seat.prompt;
  switch (prompt.kind) {
    case switchboard_Prompt_hand_over_to: printf("  [hand over to %s]", people[prompt.hand_over_to]); break;
    case switchboard_Prompt_take_over_from: printf("  [take over from %s]", people[prompt.take_over_from]); break;
    case switchboard_Prompt_no_relief: printf("  [tired, with no relief]"); break;
    case switchboard_Prompt_relief_coming: printf("  [relief is coming: stay on air]"); break;
    case switchboard_Prompt_go_on_air: printf("  [go on air]"); break;
  }
  putchar('\n');
}

static void show(const switchboard_Switchboard *board, const char *caption) {
  switchboard_Plan plan = switchboard_Switchboard_plan(board);
  puts(caption);
  for (int i = 0; i < 3; i++) print_channel(languages[i], plan.channels.data[i]);
  for (size_t i = 0; i < plan.seats.size; i++) print_seat(plan.seats.data[i]);
  if (plan.should_pause) puts("  CHAIR, PLEASE PAUSE");
  putchar('\n');
  switchboard_drop_Plan(&plan);
}

int main(void) {
  switchboard_Settings settings = {
    .has_indigenous_channel = true, .turn = 30 * minute, .rest = 10 * minute, .allowance = 4 * second,
  };
  switchboard_SwitchboardOrBadTime made = switchboard_Switchboard_new(&settings);
  if (made.kind == switchboard_SwitchboardOrBadTime_failed) die("the settings", made.failed);
  switchboard_Switchboard *board = &made.ok;

  join(board, ANNE, (switchboard_Languages){.english = true, .french = true});
  join(board, BENOIT, (switchboard_Languages){.english = true, .french = true});
  join(board, IDA, (switchboard_Languages){.english = true, .indigenous = true});
  REPORT(board, interpreter_on, ANNE);
  REPORT(board, interpreter_on, IDA);
  REPORT(board, declared, {.mic = CHAIR, .language = switchboard_Language_french});
  REPORT(board, speaker_on, CHAIR);
  show(board, "The chair opens in French, which Ida doesn't know.");

  REPORT(board, declared, {.mic = ELDER, .language = switchboard_Language_indigenous});
  REPORT(board, speaker_on, ELDER);
  REPORT(board, speaker_off, CHAIR);
  show(board, "An Elder answers in Inuktitut, while Anne and Ida finish the chair's question.");

  pass_time(board, 3 * second / 2);
  REPORT(board, finished, ANNE);
  show(board, "Anne presses \"finished\", and Ida has one allowance more.");

  let_finish(board, IDA);
  show(board, "Ida's time runs out, and the relay turns round.");

  pass_time(board, 30 * minute);
  show(board, "Half an hour passes.");

  REPORT(board, chose, {.mic = BENOIT, .channel = switchboard_Language_french});
  show(board, "Benoit listens to the French channel, to pick up Anne's terms before he takes over.");

  REPORT(board, interpreter_on, BENOIT);
  REPORT(board, interpreter_off, ANNE);
  REPORT(board, left, IDA);
  show(board, "Benoit takes over from Anne. Then Ida's connection drops, and he finishes her last sentence.");

  let_finish(board, BENOIT);
  REPORT(board, cleared_choice, BENOIT);
  join(board, TINA, (switchboard_Languages){.english = true, .french = true, .indigenous = true});
  show(board, "Benoit clears his choice, and Tina sits down. She has all three languages.");

  REPORT(board, interpreter_on, TINA);
  show(board, "Tina switches on.");

  pass_time(board, 10 * minute);
  join(board, IDA, (switchboard_Languages){.english = true, .indigenous = true});
  REPORT(board, interpreter_on, IDA);
  show(board, "Ida is back ten minutes later. Tina and Benoit finish before their channels change hands.");

  let_finish(board, BENOIT);
  show(board, "Tina is now free to do French directly.");

  switchboard_drop_Switchboard(board);
}
