// The night that's being played, and all that changes it.
import ./address
import ./firefly
import ./pictures/gulp { Gulp, gulp_time }
import ./pictures/scene
import ./rules/night { Night }
import ./rules/stakes { Stakes }
import ./rules/tally { Tally }
import ./rules/things { Thing }
import ./rules/week { Day }
import ./saved
import ./screen
import ./sound

// A hidden tab gets no frames, so a long gap counts as a short one.
const longest_frame = 100

// How long the night stands still when it starts, and when a pause ends.
const still_time = 350ms

pub type Phase = bedtime | dreaming | paused | morning

pub var phase = Phase.bedtime

// The frames and the presses both go by this, so the snout never moves on while a press is ignored.
pub live stands_still = @phase == :paused or (@phase == :dreaming and hold_night.running)

pub var seed = address.opening_link?.seed else any_seed()
pub var tonight = Night(address.opening_link?.day else saved.best_stars.next_day(), @seed)

// Whether any night has been started on this visit.
pub var has_played = false

// A bite that's still being shown: what it did, and how it looks.
data ShownBite { stakes: Stakes, gulp: Gulp }

var latest_bite: ShownBite? = none

pub live latest_gulp = @latest_bite?.gulp

// Whether the last night to reach morning beat its best points.
pub var is_new_best = false

// What the player is being told: what a bite through the lit strand would do, or else what the
// latest one did, or else that there's nothing to bite.
pub type Cue = warning(Stakes) | outcome(Stakes) | waiting

pub live cue: Cue = if @tonight.touched() is some(strand) {
  :warning(Stakes.of(@tonight.web, strand))
} else if @latest_bite is some(latest) {
  :outcome(latest.stakes)
} else {
  :waiting
}

pub fn Cue.stakes(self) -> Stakes {
  match self {
    :warning(it) | :outcome(it) => it
    :waiting => :nothing
  }
}

// What hangs by the lit strand.
pub live hanging: List<Thing> = if @cue is :warning(it) { it.meal() } else { [] }

// The seconds for which the dream has drifted, which only the pictures use.
pub var drift = 0.0

fn any_seed() -> Int { Random.below(1_000_000) }

// Goes to bedtime on this day, with a new dream.
pub fn tuck_in(day: Day) {
  @seed = any_seed()
  prepare(day)
  address.forget_link()
}

// Goes back to bedtime, with the same dream.
pub fn start_over() { prepare(@tonight.day) }

fn prepare(day: Day) {
  @tonight = Night(day, @seed)
  @phase = :bedtime
  @latest_bite = none
  firefly.dismiss()
}

// Starts the night, or goes on with it after a pause.
pub fn play() {
  @phase = :dreaming
  @has_played = true
  hold_night()
  sound.begin()
}

// While this runs, the night gets no frames and takes no presses. So a double click on Start
// doesn't bite, and the player loses no time by that.
action hold_night() {
  restart if running

  await sleep(still_time)
}

pub fn pause() {
  if @phase == :dreaming { @phase = :paused }
}

pub fn bite() {
  // A press bites once at most.
  claim Night.bite.calls.size <= 1

  if @phase != :dreaming or @stands_still { return }
  :sniffing(leg, time) = @tonight.snout else return
  share = scene.share_along(leg, time, @tonight.day.pace)
  :warning(at_stake) = @cue else return
  meal = @tonight.bite() else return
  sound.bite(at_stake)
  @latest_bite = ShownBite { stakes: at_stake, gulp: Gulp { strand: leg.strand, share, meal } }
}

task pause_when_left {
  loop {
    await Window.wait_for(["blur"])
    pause()
  }
}

task run_frames {
  run while not @stands_still

  var last_frame = (await Window.next_frame()).floor()
  loop {
    now = (await Window.next_frame()).floor()
    pass(u16((now - last_frame).to_int_clamped(0, longest_frame)))
    last_frame = now
  }
}

fn pass(elapsed: u16) {
  // Time alone never bites.
  claim never uses Night.bite

  if not screen.prefers_stillness { @drift += F64(elapsed) / 1000.0 }
  if edit @latest_bite is some(latest) { latest.gulp.age += elapsed }
  if @latest_bite is some(latest) and latest.gulp.age >= gulp_time { @latest_bite = none }
  match @phase {
    // Until the night starts, the snout shows how it moves while the clock stands still.
    :bedtime => @tonight.wander(elapsed, firefly.lure)
    :dreaming => dream_on(elapsed)
    :paused | :morning => {}
  }
}

fn dream_on(elapsed: u16) {
  @tonight.advance(elapsed, firefly.lure)
  if @tonight.snout is :sniffing(leg, 0) { sound.sniff(leg.end()) }
  if @tonight.is_over() { wake() }
}

fn wake() {
  @phase = :morning
  sound.dawn()
  @is_new_best = saved.record(@tonight.day, Tally.of(@tonight.web).stars(), @tonight.points)
  @latest_bite = none
  firefly.dismiss()
}
