// What all of the calls share: journals that can't be used, and the numbers that C relies on. Each
// other subject has a file in tests/.

import ./tests/helpers {
  choice, damaged, release, slots, tried, v1, v2, v2_arriving, v2_ready, v2_unstable, v2_with,
  worn_out,
}

// ---- A journal of the wrong size ----

test "a journal of the wrong size is refused" {
  bytes = List.filled(each(0, 64, 127, 192), u8(0xff))
  expect choose_boot(bytes, slots(v1, v2), :other) fails :bad_journal_size
  expect report_health(bytes, :a, v1, :healthy) fails :bad_journal_size
  expect report_steady(bytes, :a, v1) fails :bad_journal_size
  expect begin_download(bytes, slots(v1, damaged), :a, release(v2)) fails :bad_journal_size
  expect report_progress(bytes, v2, 256) fails :bad_journal_size
  expect finish_download(bytes, slots(v1, v2), v2) fails :bad_journal_size
  expect cancel_download(bytes, slots(v1, damaged), :a, v2) fails :bad_journal_size
}

// ---- A journal with no sequence number left ----

test "a journal that's out of sequence numbers still starts proven firmware" {
  flash = worn_out(v2_ready())
  expect choose_boot(flash.bytes, slots(v1, v2), :other).choice == choice(:a, :journal_failed)
}

test "a report that can't be recorded is refused" {
  flash = worn_out(v2_with(tried(1)))
  expect report_health(flash.bytes, :b, v2, :healthy) fails :journal_worn_out
}

test "a steady report that can't be recorded is refused" {
  flash = worn_out(v2_unstable())
  expect report_steady(flash.bytes, :b, v2) fails :journal_worn_out
}

test "a download that can't be recorded is refused, unless its progress is on record already" {
  bytes = worn_out(v2_arriving(256)).bytes
  expect report_progress(bytes, v2, 256) == Outcome { write: none, reason: :progress_noted }
  expect report_progress(bytes, v2, 512) fails :journal_worn_out
  expect begin_download(bytes, slots(v1, damaged), :a, release(v2)) fails :journal_worn_out
  expect finish_download(bytes, slots(v1, v2), v2) fails :journal_worn_out
}

test "a cancel that can't be recorded is refused" {
  flash = worn_out(v2_arriving(256))
  expect cancel_download(flash.bytes, slots(v1, damaged), :a, v2) fails :journal_worn_out
}

// ---- Numbers ----

test "the reasons keep their numbers" {
  names = """
    proven trial last_try unknown_image newer_damaged newer_silent newer_unhealthy journal_failed
    all_damaged only_abandoned passed_trial failed_trial download_started download_resumed
    progress_noted download_ready download_damaged download_paused newer_unstable only_unstable
    steady download_cancelled proven_unstable download_unstable
    """

  expect Reason.all.map(reason => reason.name) == names.words().list()
}

test "the refusals keep their numbers" {
  names = """
    bad_journal_size journal_worn_out not_on_trial only_proven only_fallback image_abandoned
    no_such_download past_the_end image_unstable not_proven
    """

  expect Refusal.all.map(refusal => refusal.name) == names.words().list()
}
