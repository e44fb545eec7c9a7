// Cuts the power in every erase and write of each story, in each way, and then in every one of the
// recovery. The simulator judges the rules as it goes, and this checks how each story ends.
//
//     power_cuts [CUTS [SUITE]]
//
// CUTS is how many to make in a row, from 1 to 4, and is 2 if left out. SUITE is the name of one of
// `suites`, and all of them are run if it's left out.
#include <stdio.h>
#include <stdlib.h>
#include <string.h>

#include "simulator.h"

typedef struct {
  const char *name;
  Version earlier[3];  // What was published before, in order.
  bool decays[2];      // The slots that then go bad.
  Version cable[2];    // What's then written to each slot by hand.
  Version published;
  bool is_garbled;
  int brownouts;
  int glitches;
  Version ending;   // What has to be running in the end.
  Version again;    // A bad release that's then published once more, and has to change nothing.
  Version pulled;   // What the office pulls. Its download stopped before any slot went bad.
  int arrived;      // How many of its sectors were on record by then.
  bool may_return;  // Whether to also try publishing it again after each cut.
} Story;

static const Story update_stories[] = {
    {"the first boot", .published = V1, .ending = V1},
    {"a first boot with an update waiting", .published = V2, .ending = V2},
    {"a good update", {V1}, .published = V2, .ending = V2},
    {"an update over proven firmware", {V2}, .published = V3, .ending = V3},
    {"a damaged download", {V2}, .published = V3, .is_garbled = true, .ending = V3},
    {"firmware that crashes", {V2}, .published = CRASHES, .ending = V2},
    {"firmware with a fault", {V2}, .published = UNHEALTHY, .ending = V2},
    {"a fix for abandoned firmware", {V1, CRASHES}, .published = V2, .ending = V2},
    {"the newer firmware decays", {V2}, {[pump_Slot_b] = true}, .published = V2, .ending = V2},
    {"a crash after a decay", {V2}, {[pump_Slot_b] = true}, .published = CRASHES, .ending = V1},
    {"both slots decay", {V2}, {true, true}, .published = V3, .ending = V3},
    {"only abandoned firmware is left", {V1, CRASHES}, {true}, .published = V2, .ending = V2},
    {"both slots start out crashing", .cable = {CRASHES, CRASHES}, .published = V2, .ending = V2},
    {"both slots start out faulty", .cable = {UNHEALTHY, UNHEALTHY}, .published = V2, .ending = V2},
    {"abandoned firmware moves to the other slot", {V1, CRASHES}, .cable = {CRASHES, UNHEALTHY},
     .published = V2, .ending = V2},
    {"one bad release after another", {V1, CRASHES}, .published = UNHEALTHY, .ending = V1,
     .again = CRASHES},
    {"a fix, and then the bad release again", {V1, UNHEALTHY}, .published = V2, .ending = V2,
     .again = UNHEALTHY},
    {NULL},
};

static const Story power_loss_stories[] = {
    {"a cloudy morning", {V1}, .published = V2, .brownouts = 8, .ending = V2},
    {"firmware that drags the supply down", {V1}, .published = DRAINS, .ending = V1,
     .again = DRAINS},
    {NULL},
};

static const Story crash_stories[] = {
    {"firmware that crashes after its report", {V1}, .published = RELAPSES, .ending = V1,
     .again = RELAPSES},
    {"a fix for unstable firmware", {V1, RELAPSES}, .published = V2, .ending = V2},
    {"only unstable firmware is left", {V1, RELAPSES}, {true}, .published = V2, .ending = V2},
    {"unstable firmware decays, and is fetched again", {V1, RELAPSES}, {[pump_Slot_b] = true},
     .published = RELAPSES, .ending = V1, .again = RELAPSES},
    {"crashes with steady runs between them", {V2}, .published = V2, .glitches = 6, .ending = V2},
    {NULL},
};

enum { IMAGE_SECTORS = SLOT_SIZE / SECTOR_SIZE };

static const Story cancel_stories[] = {
    {"a release is pulled on its way", {V1}, .pulled = V2, .arrived = 1, .may_return = true,
     .published = V1, .ending = V1},
    {"a release is pulled after its last byte", {V1}, .pulled = V2, .arrived = IMAGE_SECTORS,
     .may_return = true, .published = V1, .ending = V1},
    {"a release is pulled before it overwrites proven firmware", {V2}, .pulled = V3, .arrived = 0,
     .may_return = true, .published = V2, .ending = V2},
    {"a release is pulled, and another comes out", {V1}, .pulled = V2, .arrived = 2,
     .published = V3, .ending = V3},
    {"a pulled release has already started", {V1}, .pulled = V2, .arrived = IMAGE_SECTORS,
     .decays = {true}, .published = V3, .ending = V3},
    {NULL},
};

typedef struct {
  const char *name;
  const Story *stories;
  bool tells_causes;
} Suite;

static const Suite suites[] = {
    {"untold", update_stories, false},
    {"updates", update_stories, true},
    {"power_losses", power_loss_stories, true},
    {"crashes", crash_stories, true},
    {"cancels", cancel_stories, true},
};

enum { JOURNAL_CELLS = JOURNAL_SIZE / pump_record_size };

static const Suite *suite;
static const Story *story;
static long endings;

static void expect(bool holds, const char *what) {
  if (holds) return;
  fprintf(stderr, "%s: %s: expected that %s\n", suite->name, story->name, what);
  exit(1);
}

static Version run_to_the_end(void) {
  Version running;
  sim_run(NO_CUT, &running);
  return running;
}

// `shift` moves the story along the journal, so that each of its records gets to open a sector.
// Each download that's cut after its first write leaves one more record.
static void begin_story(int shift) {
  Version running;
  sim_new_pump();
  world.tells_causes = suite->tells_causes;
  if (story->earlier[0] != NO_FIRMWARE) {
    run_to_the_end();
    world.published = V3;
    for (int record = 0; record < shift; record++) {
      bool opens_sector = (record + 2) % (JOURNAL_CELLS / 2) == 0;
      sim_run((Cut){.write = opens_sector ? 2 : 1, .tear = ALL_BITS}, &running);
    }
  }

  for (const Version *version = story->earlier; *version != NO_FIRMWARE; version++) {
    world.published = *version;
    run_to_the_end();
  }

  if (story->pulled != NO_FIRMWARE) {
    world.published = world.pulled = story->pulled;
    sim_fetch_part(story->arrived);
  }

  for (pump_Slot slot = pump_Slot_a; slot <= pump_Slot_b; slot++) {
    if (story->decays[slot]) sim_decay(slot);
    if (story->cable[slot] != NO_FIRMWARE) sim_write_by_cable(slot, story->cable[slot]);
  }

  world.published = story->published;
  world.garbles_next_fetch = story->is_garbled;
  world.brownouts = story->brownouts;
  world.glitches = story->glitches;
}

static void try_every_cut(int cuts, void (*check_ending)(void)) {
  World start = world;
  check_ending();
  endings++;
  if (cuts == 0) return;

  for (int write = 1;; write++) {
    for (Tear tear = 0; tear < TEAR_COUNT; tear++) {
      Version running;
      world = start;
      world.random += endings;
      if (sim_run((Cut){.write = write, .tear = tear}, &running)) return;  // There are no more writes to cut.
      try_every_cut(cuts - 1, check_ending);
    }
  }
}

static void ends_as_told(void) {
  expect(run_to_the_end() == story->ending, "it ends with the right firmware");
  expect(world.history.is_proven[story->ending], "that firmware is proven");
  expect(world.history.has_cancelled == (story->pulled != NO_FIRMWARE),
         "just a pulled release is cancelled");
  if (story->again == NO_FIRMWARE) return;

  // It's refused before the first write, so this cut never comes.
  Version running;
  world.published = story->again;
  expect(sim_run((Cut){.write = 1}, &running) && running == story->ending,
         "the bad release is still refused");
}

// The office changes its mind, and publishes the pulled release again.
static void is_gone_or_resumes(void) {
  int missing = IMAGE_SECTORS - (world.history.has_cancelled ? 0 : story->arrived);
  world.published = story->pulled;
  world.pulled = NO_FIRMWARE;
  world.history.fetches = 0;
  expect(run_to_the_end() == story->pulled, "a pulled release can still be installed");
  expect(world.history.fetches == missing, "its download is gone, or resumes where it was");
}

// With a dead journal, tries can't be counted, so the simulator would soon see a sixth.
static void survives_a_dead_journal(void) {
  world.is_journal_dead = true;
  expect(run_to_the_end() < CRASHES, "bad firmware doesn't stay running");
}

// A storm can use up the tries of good firmware, but nothing less than that may stop an update.
static void survives_a_storm(void) {
  Version running;
  for (int cut = 0; cut < 60; cut++) {
    int write = 1 + sim_random_below(1 + sim_random_below(8));
    sim_run((Cut){.write = write, .tear = sim_random_below(TEAR_COUNT)}, &running);
  }

  running = run_to_the_end();
  const History *history = &world.history;
  int max_starts = suite->tells_causes ? 25 : 5;
  bool used_its_tries = !history->is_proven[story->ending] &&
                        history->starts[story->ending] + history->lost_tries >= max_starts;
  expect(running == story->ending || used_its_tries, "a storm ends with the right firmware");
}

static void run_suite(int cuts) {
  for (story = suite->stories; story->name; story++) {
    long endings_before = endings;
    int shifts = story->earlier[0] == NO_FIRMWARE ? 1 : JOURNAL_CELLS;
    for (int shift = 0; shift < shifts; shift++) {
      begin_story(shift);
      World start = world;
      try_every_cut(cuts, ends_as_told);

      world = start;
      if (story->may_return) try_every_cut(cuts, is_gone_or_resumes);

      world = start;
      try_every_cut(1, survives_a_dead_journal);

      for (int storm = 0; storm < 200; storm++, endings++) {
        world = start;
        world.random = endings;
        survives_a_storm();
      }
    }

    printf("%8ld runs passed: %s: %s\n", endings - endings_before, suite->name, story->name);
  }
}

static int usage(void) {
  fputs("usage: power_cuts [1 to 4 [untold | updates | power_losses | crashes | cancels]]\n",
        stderr);
  return 2;
}

int main(int argc, char **argv) {
  int cuts = argc > 1 ? atoi(argv[1]) : 2;
  if (argc > 3 || cuts < 1 || cuts > 4) return usage();

  for (suite = suites; suite < suites + sizeof suites / sizeof *suites; suite++) {
    if (argc < 3 || strcmp(argv[2], suite->name) == 0) run_suite(cuts);
  }

  return endings == 0 ? usage() : 0;
}
