// The program's state. This module knows nothing about the screen.
import ./comparison { Comparison }
import ./diner { Appetite, Diner }
import ./dinner { Dinner, can_snatch, moves_one_utensil }
import ./hint_source { HintSource }
import ./lessons { Lesson }
import ./manners { Manners }
import ./seating
import ./trial { is_on_course }
import ./utensil { Kind, Utensil }

// In ticks a second.
const speeds = [1, 2, 4, 8, 20, 50]

pub type Dialog = closed | manners | utensils | help | comparison(Comparison)

pub type App {
  pub readonly hint_source: HintSource,
  pub readonly dinner: Dinner,
  pub readonly selected: Size = 0,
  pub is_paused: Bool = false,
  speed: Size = 2,
  pub dialog: Dialog = :closed,
  // The highlighted line of the dialog.
  pub choice: Size = 0,
  // What the dialog of utensils lists. One that loses its last user stays here, to be given again.
  pub readonly tray: List<Utensil> = [],
}
  claim @selected < @dinner.diners.size
  claim @speed < speeds.size
  // A lesson is only ever shown at its own pace.
  claim if @hint_source is :lesson(lesson) { @dinner.timing.pace == lesson.pace }
  // **A replay's hint is true,** for as long as it's shown.
  claim if @hint_source is :replay(onset) { is_on_course(@dinner, onset) }

pub fn App.new() -> App {
  App { hint_source: :lesson(:deadlock), dinner: Lesson.deadlock.dinner() }
}

pub fn App.open(edit self, lesson: Lesson) {
  self = App {
    hint_source: :lesson(lesson),
    dinner: lesson.dinner(),
    is_paused: @is_paused,
    speed: @speed,
  }
}

// The dice aren't reset, so a dinner that involves chance goes differently this time.
pub fn App.restart(edit self) {
  @dinner = Dinner(@dinner.diners, @dinner.timing)
  @hint_source.note(:restart)
}

pub fn App.tick(edit self) { @dinner.tick() }

// Dinner goes on behind the other dialogs, but stands still for the comparison.
pub fn App.is_running(self) -> Bool { not @is_paused and @dialog is not :comparison(_) }

pub fn App.ticks_a_second(self) -> Int { speeds[@speed] }

pub fn App.speed_up(edit self) { @speed = min(@speed + 1, speeds.size - 1) }

pub fn App.slow_down(edit self) { @speed = max(@speed - 1, 0) }

pub fn App.switch_pace(edit self) {
  @dinner.timing.pace = if @dinner.timing.pace is :lockstep { :natural } else { :lockstep }
  @hint_source.note(:change)
}

pub fn App.diner(self) -> read Diner { @dinner.diners[@selected] }

pub fn App.move_selection(edit self, seats: Int) {
  @selected = (@selected + seats).floor_mod(@dinner.diners.size)
}

pub fn App.open_manners_menu(edit self) {
  @choice = Int(@diner().manners)
  @dialog = :manners
}

pub fn App.teach(edit self, manners: Manners) {
  @hint_source.note_choice(is_change: @diner().manners != manners)
  @dinner.teach(@selected, manners)
  @dialog = :closed
}

pub fn App.teach_everyone(edit self, manners: Manners) {
  @hint_source.note_choice(is_change: @dinner.diners.any(diner => diner.manners != manners))
  for seat in 0..@dinner.diners.size { @dinner.teach(seat, manners) }
  @dialog = :closed
}

pub fn App.change_appetite(edit self) {
  next = Appetite.all[(Int(@diner().appetite) + 1) % Appetite.all.size]
  @dinner.set_appetite(@selected, next)
  @hint_source.note(:change)
}

pub fn App.add_diner(edit self) {
  seating.add_diner(edit @dinner, after: @selected)
  @selected += 1
  @hint_source.note(:change)
}

// The last diner stays, since a newcomer needs someone to sit beside.
pub fn App.remove_diner(edit self) {
  if @dinner.diners.size == 1 { return }
  seating.remove_diner(edit @dinner, @selected)
  @selected = max(@selected - 1, 0)
  @hint_source.note(:change)
}

pub fn App.snatch(edit self) {
  claim if can_snatch(old @dinner.diners, old @selected) {
    moves_one_utensil(old @dinner.diners, @dinner.diners, @selected) and @hint_source is :own_table
  } else {
    identical(self, old self)
  }

  if @dinner.snatch(@selected) { @hint_source.note(:change) }
}

pub fn App.open_utensils(edit self) {
  @tray = seating.utensils(@dinner.diners)
  (@dialog, @choice) = (:utensils, 0)
}

// Lays out a new utensil for the selected diner.
pub fn App.add_utensil(edit self, kind: Kind) {
  utensil = seating.new_utensil(kind, @tray)
  @choice = @tray.size
  @tray.push(utensil)
  @toggle_need(utensil)
}

pub fn App.toggle_need(edit self, utensil: Utensil) {
  is_needed = not @diner().needs.has(utensil)
  seating.set_need(edit @dinner, @selected, utensil, is_needed)
  @hint_source.note(:change)
}

pub fn App.set_everyones_need(edit self, utensil: Utensil, is_needed: Bool) {
  is_change = @dinner.diners.any(diner => diner.needs.has(utensil) != is_needed)
  @hint_source.note_choice(is_change)
  for seat in 0..@dinner.diners.size { seating.set_need(edit @dinner, seat, utensil, is_needed) }
}

pub fn App.open_comparison(edit self) {
  claim @dinner == old @dinner

  (@dialog, @choice) = (:comparison(Comparison(@dinner.diners, @dinner.timing.pace)), 0)
}

// Replays the highlighted row of the comparison, if it's complete.
pub fn App.replay_choice(edit self) {
  :comparison(compared) = @dialog else return
  replay = compared.rows[@choice].replay() else return
  if replay.dinner.diners.size != @dinner.diners.size { panic("the table changed while compared") }
  @dinner = replay.dinner
  @hint_source = if replay.onset is some(onset) { :replay(onset) } else { :own_table }
  (@is_paused, @dialog) = (true, :closed)
}
