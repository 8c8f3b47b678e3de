// One attempt, from the first step to the landing. It moves in fixed ticks, so the same commands
// at the same ticks always make the same vault. This file steps it, and hands each tick to those
// that measure, judge and film it.
import json { Json }
import ./approach { Approach, plant_mark, running_height }
import ./contest { Attempt }
import ./crossing { Crossing }
import ./energy { Ledger }
import ./film { Frame }
import ./flight { Flight, is_fair_step }
import ./gear { Gear }
import ./judge { Judge, Verdict }
import ./moments { Moments }
import ./poses { swing_done, turn_begun }
import ./stages { Centimeters, Splits, Stage, usable_height }

pub const tick_seconds = 0.002
const ticks_a_frame = 5

// She lies on the mat for this long before the attempt is over.
const resting_ticks = 200

// The plant is said to last this long after the takeoff.
const plant_seconds = 0.12

// How far through the motion the player wants her to be, in hundredths of the progress in poses.
pub type Aim = Int where 0 <= it <= 200

pub fn aim_for(progress: F64) -> Aim { (progress * 100.0).round().to_int_clamped(0, 200) }

pub const inverted_aim = aim_for(poses.inverted)
pub const turned_aim = aim_for(poses.turned)

pub type Command = tap | aim(Aim)
pub data Cue { tick: Int, command: Command }
pub Command is Json
pub Cue is Json

pub type Vault {
  pub readonly gear: Gear,
  pub readonly bar: Int,
  pub readonly ledger: Ledger,
  pub readonly approach: Approach,
  pub readonly flight: Flight? = none,
  crossing: Crossing = Crossing(),
  pub readonly splits: Splits = Splits {},
  pub readonly moments: Moments = Moments {},
  judge: Judge = Judge(),
  pub readonly verdict: Verdict? = none,
  pub readonly cues: List<Cue> = [],
  pub readonly frames: List<Frame> = [],
  pub readonly ticks: Int = 0,
  aim: Aim = 0,
  ticks_at_rest: Int = 0,
}
  // The pole is empty on the runway, and still is as she leaves the ground.
  claim if @flight is none { @ledger.stored == 0 }
  claim every pub method {
    if old @flight is none { @ledger.stored == 0 }
  }
  // On the runway, her muscles pay for no more than the speed that her taps have earned.
  claim every pub method {
    if old @flight is none {
      @ledger.worked - old @ledger.worked
        <= max(0, energy.of_speed(old @approach.earned_speed()) - old @ledger.speed)
    }
  }
  // None of that work lifts her before she has left the ground.
  claim every pub method {
    if old @flight is none { @ledger.height == old @ledger.height }
  }
  // In the air, the books change only by a fair step.
  claim every pub method {
    if old @flight is some(before) {
      @flight is some(after) and is_fair_step(before, old @ledger, after, @ledger)
    }
  }
  // The bar falls just when she has hit it. If she hasn't, and all of her has gone over, it's
  // cleared.
  claim (@moments.hit is not none) == @crossing.has_hit(@bar)
  claim if @crossing.has_passed_over(@bar) and @moments.hit is none { @splits.reached >= @bar }
  claim @crossing.is_good_for(@splits.reached, @bar)
  // She has a verdict before she comes to rest, and once it's given it doesn't change.
  claim @ticks_at_rest == 0 or @verdict is not none
  claim every pub method { old @verdict is none or @verdict == old @verdict }

pub fn Vault.new(gear: Gear, bar: Int) -> Vault {
  // She starts with nothing but the height that she stands at.
  claim result.ledger.height == energy.of_height(running_height)
  claim result.ledger.worked == result.ledger.height and result.flight is none

  var ledger = Ledger()
  ledger.transfer(:muscle, :height, energy.of_height(running_height))
  var vault = Vault { gear, bar, ledger, approach: Approach(gear) }
  vault.frames.push(vault.frame())
  vault
}

pub fn Vault.seconds(self) -> F64 { F64(@ticks) * tick_seconds }
pub fn Vault.is_finished(self) -> Bool { @ticks_at_rest >= resting_ticks }
pub fn Vault.progress(self) -> F64 { @flight?.progress else 0.0 }

// Until the vault is finished, this is only how things stand so far.
pub fn Vault.attempt(self) -> Attempt { Attempt { bar: @bar, reached: @splits.reached } }

// Taps only count on the runway, and aims only in the air.
pub fn Vault.obey(edit self, command: Command) {
  match command {
    :tap if @flight is none => @approach.tap()
    :aim(aim) if @flight is not none and aim != @aim => @aim = aim
    else => return
  }

  @cues.push(Cue { tick: @ticks, command })
}

pub fn Vault.tick(edit self) {
  if @is_finished() { return }
  @ticks += 1
  if @flight is none { @run() } else { @fly() }
  if @ticks % ticks_a_frame == 0 { @frames.push(@frame()) }
}

fn Vault.run(edit self) {
  @ledger.transfer(:muscle, :speed, energy.of_speed(@approach.earned_speed()) - @ledger.speed)
  @approach.advance(@ledger.pace() * tick_seconds)
  if not @approach.is_done() { return }

  @moments.takeoff = @seconds()
  @moments.run_speed = @ledger.pace()
  @splits.before_plant = usable_height(@ledger)
  @flight = Flight(@gear, @approach.x, @approach.quality(plant_mark), edit @ledger)
  @splits.after_plant = usable_height(@ledger)
}

fn Vault.fly(edit self) {
  before = copy @flight else return
  var after = before
  after.advance(edit @ledger, F64(@aim) / 100.0, tick_seconds)
  @flight = after
  if not before.has_landed { @measure(before, after) }
  if @verdict is none { @ask_judge(after) }
  if before.has_landed { @ticks_at_rest += 1 }
}

fn Vault.measure(edit self, before: Flight, after: Flight) {
  now = @seconds()
  @moments.watch(now, before, after, @ledger)
  @splits.watch(before, after, @ledger, @moments.progress_off_the_pole)
  @watch_bar(now, after)
}

fn Vault.watch_bar(edit self, now: F64, flight: Flight) {
  @crossing.watch(flight.joints(@ledger))
  @splits.reached = Centimeters(@crossing.clearance(@bar))
  if @moments.hit is none and @crossing.has_hit(@bar) { @moments.hit = now }
}

fn Vault.ask_judge(edit self, flight: Flight) {
  proved require @verdict is none
  claim if @verdict is some(given) { (given == :cleared) == (@splits.reached >= @bar) }

  @verdict = @judge.decide(@attempt(), @crossing, flight, @ledger)
}

pub fn Vault.stage(self) -> Stage {
  flight = @flight else return if @approach.nearest_mark() == plant_mark { :plant } else { :run }
  if flight.seconds < plant_seconds { return :plant }
  if flight.progress > turn_begun { return :turn }
  if flight.is_on_pole() and flight.progress < swing_done { :swing } else { :rise }
}

// How things stand now.
pub fn Vault.frame(self) -> Frame {
  flight = @flight else return Frame.on_the_runway(@seconds(), @stage(), @approach, @ledger)
  Frame.in_the_air(@seconds(), @stage(), flight, @ledger)
}

pub fn Vault.frame_at(self, seconds: F64) -> Frame {
  // While she's on her way, the latest few ticks aren't on the film yet.
  latest = @frames[@frames.size - 1]
  if seconds > latest.seconds {
    return film.seek([latest, @frame()], seconds, frame => frame.seconds)
  }

  film.seek(@frames, seconds, frame => frame.seconds)
}

pub fn Vault.frame_along(self, along: F64) -> Frame {
  film.seek(@frames, along, frame => frame.along)
}

pub fn Vault.seconds_to_bar(self) -> F64? { @flight?.seconds_to_bar(@ledger) }
