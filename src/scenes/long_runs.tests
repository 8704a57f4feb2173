// Months of random events, in which the server has to agree with the model in auditor.tests.
import random
import server/scenarios
import ../main { with_server }
import ./auditor { Auditor, ModelMatter, WatchedMasters, model_matters }
import ./firm { Firm }
import ./helpers { add_matter, restart_after_power_loss }

with scenarios

type Event =
  | assignment
  | flipped_bit
  | lost_piece
  | idle_week
  | outage
  | release
  | report
  | damaged_master
  | mended_master
  | audit
  | fetch
  | visit_step

// The roll is from 0 to 99, so each range is that event's chance in percent.
table event_for(roll: Int) -> Event {
  0..=3   => :assignment
  4..=5   => :flipped_bit
  6       => :lost_piece
  7..=8   => :idle_week
  9       => :outage
  10..=14 => :release
  15..=24 => :report
  25..=27 => :damaged_master
  28..=31 => :mended_master
  32      => :audit
  33..=44 => :fetch
  else    => :visit_step
}

test "through months of decay, outages and releases, the server agrees with an auditor" {
  set_time_limit(120s)
  auditor =
    check_against_auditor(each(1, 2, 3), without: [:damaged_master, :mended_master, :audit, :fetch])
  expect auditor.watched.any(it => it.is_released)
}

test "the server agrees with an auditor while its own masters decay too" {
  set_time_limit(120s)
  _ = check_against_auditor(each(1, 2, 3, 4), without: [:audit, :fetch])
}

test "the server agrees with an auditor while staff order audits" {
  set_time_limit(120s)
  without: List<Event> = each([:damaged_master, :mended_master, :fetch], [:fetch])
  _ = check_against_auditor(each(1, 2, 3, 4), without)
}

test "the server agrees with an auditor while everyone fetches pieces" {
  set_time_limit(120s)
  _ = check_against_auditor(each(1, 2, 3, 4), without: [])
}

// Returns the model as the run leaves it. A step of a visit replaces any event that's left out.
fn check_against_auditor(seed: u64, without: [Event]) -> Auditor {
  var rng = random.new(seed), auditor = Auditor()
  with_server(() => {
    for matter in model_matters {
      add_matter(matter.name, matter.pieces, matter.required_copies, [])
    }

    for step in 0..900 {
      index = rng.below(auditor.watched.size)
      event = event_for(rng.below(100))
      if event is :release and step <= 600 { continue }  // A released firm has nothing left to do.
      play(edit auditor, if without.has(event) { :visit_step } else { event }, index, edit rng)
    }
  })

  auditor
}

// An event that's about one firm happens to the one at `index`.
fn play(edit auditor: Auditor, event: Event, index: Int, edit rng: random.Rng) {
  match event {
    :assignment => auditor.watched[index].assign(any_matter(edit rng))
    :flipped_bit => flip_any_bit(edit auditor.watched[index].firm, edit rng)
    :lost_piece => lose_any_piece(edit auditor.watched[index].firm, edit rng)
    :idle_week => auditor.pass_week()
    :outage => restart_after_power_loss()
    :release => auditor.try_release(index)
    :report => auditor.check_report_and_findings()
    :damaged_master => damage_any_master(edit auditor.masters, edit rng)
    :mended_master => mend_any_master(edit auditor.masters, edit rng)
    :audit => auditor.try_audit(any_matter(edit rng))
    :fetch => fetch_any_piece(edit auditor, index, edit rng)
    :visit_step => auditor.watched[index].take_step(edit auditor.masters, auditor.today)
  }
}

fn any_matter(edit rng: random.Rng) -> ModelMatter { model_matters[rng.below(model_matters.size)] }

fn flip_any_bit(edit firm: Firm, edit rng: random.Rng) {
  piece = rng.choice(firm.shelf.keys()) else return
  firm.flip_bit(piece, rng.below(512))
}

fn lose_any_piece(edit firm: Firm, edit rng: random.Rng) {
  piece = rng.choice(firm.shelf.keys()) else return
  firm.shelf.swap_remove(piece)
}

fn damage_any_master(edit masters: WatchedMasters, edit rng: random.Rng) {
  matter = any_matter(edit rng)
  masters.damage(matter.name, rng.below(matter.pieces))
}

fn mend_any_master(edit masters: WatchedMasters, edit rng: random.Rng) {
  piece = rng.choice(masters.damaged.keys()) else return
  if rng.below(2) == 0 { masters.mend(piece) } else { masters.restore_file(piece) }
}

fn fetch_any_piece(edit auditor: Auditor, index: Int, edit rng: random.Rng) {
  matter = any_matter(edit rng)
  piece = "{matter.name}/{rng.below(matter.pieces)}"
  if rng.below(4) == 0 {
    _ = auditor.masters.fetch("staff", piece)
  } else {
    auditor.watched[index].fetch(edit auditor.masters, piece)
  }
}
