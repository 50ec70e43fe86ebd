// Drives two tabs through drills beside a plain log of the calls. After every step, both have to
// show the record that the log gives, and nothing else may have been saved.
import random
import test_tabs { BrowserTab, css, open_tab, wait }
import ./page_helpers { open_drill, record_on, take_turns }

with test_tabs

// Three drills, each with a move that answers its threat. A wait ignores it.
table Sample | day: Int | answer: Str            | is_to_answer: Bool {
  first      | 1        | "Advance to serve Abe" | true
  fourth     | 4        | "Swap Lou with Hal"    | false
  eighth     | 8        | "Advance to serve Max" | false
}

type Deed = open(Sample) | answer | ignore | play_out | undo | missed | reload
type Seat { tab: BrowserTab, sample: Sample, is_covered: Bool = true }
type Entry { sample: Sample, is_right: Bool }

fn missed_in(log: [Entry]) -> List<Sample> {
  var missed = List<Sample>()
  for at, entry in log {
    is_latest = not log[at + 1..].any(later => later.sample == entry.sample)
    if is_latest and not entry.is_right { missed.push(entry.sample) }
  }

  missed
}

fn tally(log: [Entry], is_to_answer: Bool) -> Text {
  firsts = Sample.all
    .filter(sample => sample.is_to_answer == is_to_answer)
    .filter_map(sample => log.first_where(entry => entry.sample == sample)?.is_right)
  "{firsts.count(is_right => is_right)} of {firsts.size} right"
}

fn Seat.act(edit self, deed: Deed, edit log: List<Entry>) {
  tab = @tab
  match deed {
    :open(sample) => {
      open_drill(tab, sample.day)
      self = Seat { tab, sample }
    }
    :answer | :ignore => {
      is_answer = deed is :answer
      if not is_answer {
        tab.press("w")
      } else if tab.count(css(".move[aria-label=\"{@sample.answer}\"]")) == 1 {
        tab.press_in(@sample.answer, "enter")
      }

      if @is_covered {
        log.push(Entry { sample: @sample, is_right: is_answer == @sample.is_to_answer })
      }

      @is_covered = false
    }
    :play_out => if tab.count(css(".ruling")) == 1 { take_turns(tab, ["Play it out", "Undo"]) }
    :undo => tab.press("u")
    :missed => if missed_in(log).first() is some(sample) {
      tab.click("Missed ({missed_in(log).size})")
      self = Seat { tab, sample }
    }
    :reload => {
      tab.reload()
      @act(:open(@sample), edit log)
    }
  }

  wait(2s)
}

// A session takes seconds, so this has a few long ones in place of hundreds of generated ones.
test "whatever two tabs do, each drill counts once, by its first call" {
  set_time_limit(120s)
  var generator = random.new(each(1..=3))
  var deeds = List<Deed>()
  for sample in Sample.all {
    deeds.append([:open(sample), :answer, :answer, :ignore, :ignore, :play_out, :play_out])
    deeds.append([:open(sample), :undo, :missed, :reload])
  }

  generator.shuffle(edit deeds)
  var seats = List.filled_by(2, _ => Seat { tab: open_tab("/"), sample: :first })
  var log = List<Entry>()
  for seat in seats { seat.tab.click("Drills") }
  for deed in deeds {
    seats[generator.below(2)].act(deed, edit log)
    for seat in seats {
      expect seat.tab.texts(css(".drills h2")) == ["Drill {seat.sample.day}"]
      expect seat.tab.count(css(".gauge")) == if seat.is_covered { 0 } else { 5 }
      expect record_on(seat.tab) == [
        "Threats to answer: {tally(log, true)}",
        "Threats to ignore: {tally(log, false)}",
        "Missed ({missed_in(log).size})",
      ]
      expect seat.tab.stored(:local, "day") is none and seat.tab.stored(:local, "lessons") is none
    }
  }

  // Some drill was called twice.
  expect log.size > Sample.all.size
}
