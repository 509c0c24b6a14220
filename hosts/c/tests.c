// Tests the library as a C program sees it.
#include <stdio.h>
#include <stdlib.h>
#include "switchboard.h"

#define EXPECT(condition)                                        \
  do {                                                           \
    if (!(condition)) {                                          \
      printf("FAILED at line %d: %s\n", __LINE__, #condition);   \
      exit(1);                                                   \
    }                                                            \
  } while (0)

#define EVENT(name, ...) (&(switchboard_Event){.kind = switchboard_Event_##name, .name = __VA_ARGS__})

#define REPORT(board, ...) \
  EXPECT(switchboard_Switchboard_report(board, EVENT(__VA_ARGS__)).kind == switchboard_NothingOrRefusal_ok)

#define EXPECT_FEED(plan, language, how, value)                                          \
  EXPECT((plan).channels.data[switchboard_Language_##language].kind == switchboard_Feed_##how && \
         (plan).channels.data[switchboard_Language_##language].how == (value))

enum { SPEAKER = 1, ANNE = 11, BENOIT = 12, IDA = 21, TINA = 31 };

static const switchboard_Languages official = {.english = true, .french = true};
static const switchboard_Languages northern = {.english = true, .indigenous = true};

static const switchboard_Duration minute = 60 * 1000 * 1000;
static const switchboard_Duration allowance = 4 * 1000 * 1000;

static switchboard_SwitchboardOrBadTime try_to_begin(int64_t length) {
  switchboard_Settings settings = {
    .has_indigenous_channel = true, .turn = 30 * minute, .rest = 10 * minute, .allowance = length,
  };
  return switchboard_Switchboard_new(&settings);
}

static switchboard_Switchboard begin(void) {
  switchboard_SwitchboardOrBadTime made = try_to_begin(allowance);
  EXPECT(made.kind == switchboard_SwitchboardOrBadTime_ok);
  return made.ok;
}

static void join(switchboard_Switchboard *board, uint32_t mic, switchboard_Languages languages) {
  REPORT(board, joined, {.mic = mic, .understands = languages, .speaks = languages});
}

// Begins a meeting in which Ida interprets the speaker into English, and Anne relays that.
static void begin_relay(switchboard_Switchboard *board) {
  *board = begin();
  join(board, ANNE, official);
  join(board, IDA, northern);
  REPORT(board, interpreter_on, ANNE);
  REPORT(board, interpreter_on, IDA);
  REPORT(board, declared, {.mic = SPEAKER, .language = switchboard_Language_indigenous});
  REPORT(board, speaker_on, SPEAKER);
}

static void test_a_plan_outlives_its_switchboard(void) {
  switchboard_Switchboard board;
  begin_relay(&board);
  switchboard_Plan plan = switchboard_Switchboard_plan(&board);
  switchboard_drop_Switchboard(&board);

  EXPECT_FEED(plan, english, direct, IDA);
  EXPECT_FEED(plan, french, relay, ANNE);
  EXPECT_FEED(plan, indigenous, floor, SPEAKER);
  EXPECT(plan.seats.size == 2 && !plan.should_pause);

  switchboard_Seat anne = plan.seats.data[0];
  EXPECT(anne.mic == ANNE && anne.hears.is_some && anne.hears.value == IDA);
  EXPECT(anne.job.is_some && anne.job.value.into == switchboard_Language_french);
  switchboard_drop_Plan(&plan);
}

static void test_lost_coverage(void) {
  switchboard_Switchboard board;
  begin_relay(&board);
  REPORT(&board, left, IDA);

  switchboard_Plan plan = switchboard_Switchboard_plan(&board);
  EXPECT_FEED(plan, english, unserved, switchboard_Reason_no_interpreter);
  EXPECT_FEED(plan, french, finishing, ANNE);
  EXPECT(plan.should_pause);
  switchboard_drop_Plan(&plan);

  EXPECT(switchboard_Switchboard_pass_time(&board, allowance).kind == switchboard_NothingOrBadTime_ok);
  plan = switchboard_Switchboard_plan(&board);
  EXPECT_FEED(plan, english, unserved, switchboard_Reason_no_interpreter);
  EXPECT_FEED(plan, french, unserved, switchboard_Reason_no_interpreter);
  EXPECT(plan.should_pause);
  switchboard_drop_Plan(&plan);
  switchboard_drop_Switchboard(&board);
}

static void test_swap_prompts(void) {
  switchboard_Switchboard board;
  begin_relay(&board);
  join(&board, BENOIT, official);
  EXPECT(switchboard_Switchboard_pass_time(&board, -1).kind == switchboard_NothingOrBadTime_failed);
  EXPECT(switchboard_Switchboard_pass_time(&board, 30 * minute).kind == switchboard_NothingOrBadTime_ok);

  switchboard_Plan plan = switchboard_Switchboard_plan(&board);
  switchboard_Seat *seats = plan.seats.data;
  EXPECT(seats[0].prompt.kind == switchboard_Prompt_hand_over_to && seats[0].prompt.hand_over_to == BENOIT);
  EXPECT(seats[1].prompt.kind == switchboard_Prompt_no_relief);
  EXPECT(seats[2].prompt.kind == switchboard_Prompt_take_over_from && seats[2].prompt.take_over_from == ANNE);
  switchboard_drop_Plan(&plan);
  switchboard_drop_Switchboard(&board);
}

static void test_relief_is_coming(void) {
  switchboard_Switchboard board = begin();
  join(&board, IDA, northern);
  join(&board, ANNE, official);
  join(&board, TINA, (switchboard_Languages){.english = true, .french = true, .indigenous = true});
  REPORT(&board, interpreter_on, IDA);
  REPORT(&board, declared, {.mic = SPEAKER, .language = switchboard_Language_english});
  REPORT(&board, speaker_on, SPEAKER);
  EXPECT(switchboard_Switchboard_pass_time(&board, 30 * minute).kind == switchboard_NothingOrBadTime_ok);

  switchboard_Plan plan = switchboard_Switchboard_plan(&board);
  EXPECT(plan.seats.data[0].prompt.kind == switchboard_Prompt_relief_coming);
  EXPECT(plan.seats.data[1].prompt.kind == switchboard_Prompt_go_on_air);
  EXPECT(plan.seats.data[2].prompt.kind == switchboard_Prompt_nothing);
  switchboard_drop_Plan(&plan);
  switchboard_drop_Switchboard(&board);
}

static void test_finishing(void) {
  switchboard_Switchboard board;
  begin_relay(&board);
  REPORT(&board, declared, {.mic = SPEAKER, .language = switchboard_Language_french});
  REPORT(&board, finished, IDA);
  EXPECT(switchboard_Switchboard_pass_time(&board, 1).kind == switchboard_NothingOrBadTime_ok);

  switchboard_Plan plan = switchboard_Switchboard_plan(&board);
  EXPECT_FEED(plan, english, unserved, switchboard_Reason_waiting);
  EXPECT_FEED(plan, french, finishing, ANNE);
  switchboard_CountdownOrNone anne = plan.seats.data[0].finishing;
  EXPECT(anne.is_some && anne.value.channel == switchboard_Language_french && anne.value.time_left == allowance - 1);
  EXPECT(!plan.seats.data[1].finishing.is_some && !plan.should_pause);
  switchboard_drop_Plan(&plan);
  switchboard_drop_Switchboard(&board);
}

static void test_listening(void) {
  switchboard_Switchboard board;
  begin_relay(&board);
  join(&board, BENOIT, official);
  REPORT(&board, chose, {.mic = BENOIT, .channel = switchboard_Language_french});

  switchboard_Plan plan = switchboard_Switchboard_plan(&board);
  switchboard_Seat benoit = plan.seats.data[2];
  EXPECT(benoit.choice.is_some && benoit.choice.value == switchboard_Language_french);
  EXPECT(benoit.hears.is_some && benoit.hears.value == ANNE);
  switchboard_drop_Plan(&plan);

  REPORT(&board, cleared_choice, BENOIT);
  plan = switchboard_Switchboard_plan(&board);
  benoit = plan.seats.data[2];
  EXPECT(!benoit.choice.is_some && benoit.hears.is_some && benoit.hears.value == IDA);
  switchboard_drop_Plan(&plan);
  switchboard_drop_Switchboard(&board);
}

static void test_a_refused_choice(void) {
  switchboard_Settings settings = {.has_indigenous_channel = false, .turn = 30 * minute, .rest = 10 * minute};
  switchboard_SwitchboardOrBadTime made = switchboard_Switchboard_new(&settings);
  EXPECT(made.kind == switchboard_SwitchboardOrBadTime_ok);
  join(&made.ok, BENOIT, official);

  switchboard_Event *event = EVENT(chose, {.mic = BENOIT, .channel = switchboard_Language_indigenous});
  switchboard_NothingOrRefusal answer = switchboard_Switchboard_report(&made.ok, event);
  EXPECT(answer.kind == switchboard_NothingOrRefusal_failed);
  EXPECT(answer.failed == switchboard_Refusal_no_such_channel);
  switchboard_drop_Switchboard(&made.ok);
}

static void test_a_refused_allowance(int64_t length) {
  switchboard_SwitchboardOrBadTime made = try_to_begin(length);
  EXPECT(made.kind == switchboard_SwitchboardOrBadTime_failed);
  EXPECT(made.failed == switchboard_BadTime_allowance_out_of_range);
}

static void test_a_refused_event(void) {
  switchboard_Switchboard board;
  begin_relay(&board);
  switchboard_NothingOrRefusal answer = switchboard_Switchboard_report(&board, EVENT(speaker_on, ANNE));
  EXPECT(answer.kind == switchboard_NothingOrRefusal_failed);
  EXPECT(answer.failed == switchboard_Refusal_mic_is_interpreters);

  switchboard_Plan plan = switchboard_Switchboard_plan(&board);
  EXPECT(plan.floor.is_some && plan.floor.value == SPEAKER);
  switchboard_drop_Plan(&plan);
  switchboard_drop_Switchboard(&board);
}

// A number that's no Language stops the call. Inside switchboard_TRY, the process carries on.
static void test_a_malformed_event(void) {
  switchboard_Switchboard board = begin();
  switchboard_Event *event = EVENT(declared, {.mic = SPEAKER, .language = 3});
  EXPECT(switchboard_TRY(NULL, switchboard_Switchboard_report(&board, event)) != switchboard_RETURNED);
}

// Plays a meeting a second at a time, in which the language changes each minute and every swap prompt
// is obeyed. Half of the interpreters are in each booth, and a third of them have chosen a channel.
static void test_a_long_meeting(uint32_t interpreters, int seconds) {
  switchboard_Switchboard board = begin();
  for (uint32_t i = 0; i < interpreters; i++) join(&board, 100 + i, i % 2 ? official : northern);
  for (uint32_t i = 0; i < interpreters; i += 3) REPORT(&board, chose, {.mic = 100 + i, .channel = i / 3 % 3});
  REPORT(&board, interpreter_on, 100);
  REPORT(&board, interpreter_on, 101);
  REPORT(&board, speaker_on, SPEAKER);

  int swaps = 0;
  for (int second = 0; second < seconds; second++) {
    REPORT(&board, declared, {.mic = SPEAKER, .language = second / 60 % 3});
    EXPECT(switchboard_Switchboard_pass_time(&board, minute / 60).kind == switchboard_NothingOrBadTime_ok);

    switchboard_Plan plan = switchboard_Switchboard_plan(&board);
    EXPECT(!plan.should_pause && plan.seats.size == interpreters);
    for (size_t i = 0; i < plan.seats.size; i++) {
      switchboard_Seat seat = plan.seats.data[i];
      if (seat.prompt.kind != switchboard_Prompt_hand_over_to) continue;
      REPORT(&board, interpreter_on, seat.prompt.hand_over_to);
      REPORT(&board, interpreter_off, seat.mic);
      swaps++;
    }
    switchboard_drop_Plan(&plan);
  }

  EXPECT(swaps == 2 * (seconds / 1800));  // Each booth swaps every half hour.
  switchboard_drop_Switchboard(&board);
}

int main(void) {
  test_a_plan_outlives_its_switchboard();
  test_lost_coverage();
  test_swap_prompts();
  test_relief_is_coming();
  test_finishing();
  test_listening();
  test_a_refused_choice();
  test_a_refused_allowance(-1);
  test_a_refused_allowance(minute + 1);
  test_a_refused_allowance(INT64_MAX);
  test_a_refused_event();
  test_a_malformed_event();
  test_a_long_meeting(4, 24 * 3600);
  test_a_long_meeting(1000, 3600);
  puts("The C tests passed.");
}
