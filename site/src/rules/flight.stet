// From takeoff to landing. Forces work out where she would go next, and then the ledger pays for
// the move. She keeps only the direction: her speed and height are whatever the ledger holds.
import math { pi }
import ./body { Joints, Pose }
import ./energy { Ledger, gravity, mass, millijoules }
import ./gear { Gear }
import ./pit
import ./poses
import ./vector { Vector, at, ease, ramp, toward }

// A pole gives back this share of the energy that leaves it. The rest warms the fiberglass.
const pole_efficiency = 0.93

// Her muscles do this share of the work of lifting her hips, and her momentum does the rest.
const muscle_share = 0.6

// How long her quickest swing and her quickest turn take.
const swing_seconds = 0.6
const turn_seconds = 0.7

// A swing that starts before she has hung this long brakes her.
const hang_seconds = 0.26
const early_swing_drag = 0.5

// The most that her arms can steer the pole, in meters a second squared.
const steering_limit = 8.0

// She can hold on to the pole for this long. A sound vault needs little more than a second.
const longest_hold_seconds = 3.5

const landing_height = 0.87

pub type Flight {
  gear: Gear,
  x: F64,
  heading: Vector,
  pub readonly peak: F64 = 0.0,
  pub readonly seconds: F64 = 0.0,
  pub readonly progress: F64 = 0.0,
  pub readonly release: Release? = none,
  pub readonly has_landed: Bool = false,
}
  // The motion has an end, give or take a rounding.
  claim 0.0 <= @progress <= poses.turned + 1e-9

// When she let go, and the pole's angle then.
pub data Release { seconds: F64, pole_angle: F64 }

// `plant` is the quality of the plant, from 0 to 1. A poor one jars her, and she jumps flatter.
pub fn Flight.new(gear: Gear, x: F64, plant: F64, edit ledger: Ledger) -> Flight {
  // The plant only takes energy away, and the pole starts as it was.
  claim ledger.worked == old ledger.worked and ledger.carried() <= old ledger.carried()
  claim ledger.height == old ledger.height
  claim ledger.stored == old ledger.stored and ledger.returned == old ledger.returned

  ledger.transfer(:speed, :lost, share_of(ledger.speed, 0.30 - 0.20 * plant))
  Flight { gear, x, heading: toward((14.0 + 3.0 * plant).to_radians()) }
}

fn share_of(amount: Int, share: F64) -> Int { millijoules(energy.joules(amount) * share) }

// What she carries, and what the pole would give back.
pub fn usable_energy(ledger: Ledger) -> Int {
  ledger.carried() + share_of(ledger.bend, pole_efficiency)
}

pub fn Flight.is_on_pole(self) -> Bool { @release is none }
pub fn Flight.center(self, ledger: Ledger) -> Vector { at(@x, ledger.elevation()) }
pub fn Flight.velocity(self, ledger: Ledger) -> Vector { @heading * ledger.pace() }

// About how long until she's over the bar. On the pole she's still slowing, hence the limit.
pub fn Flight.seconds_to_bar(self, ledger: Ledger) -> F64 {
  (pit.bar_x - @x) / @velocity(ledger).x.clamp(0.8, 2.0)
}

// Once she's well into her fall, she gets ready to land whatever the player does.
fn Flight.bracing(self, ledger: Ledger) -> F64 {
  if @is_on_pole() or @heading.y > 0.0 { return 0.0 }
  ease(ledger.elevation(), max(@peak - 0.9, landing_height + 0.3), landing_height)
}

// Whether the player has had her last say, because the turn is over or the landing has begun.
pub fn Flight.is_past_steering(self, ledger: Ledger) -> Bool {
  @progress >= poses.turned or @bracing(ledger) > 0.0
}

pub fn Flight.pose(self, ledger: Ledger) -> Pose {
  landing = if @x < pit.mat_front {
    poses.crouching
  } else if @progress > 1.5 {
    poses.lying_turned
  } else {
    poses.lying
  }

  poses.vaulting(@progress).blend(landing, @bracing(ledger))
}

pub fn Flight.joints(self, ledger: Ledger) -> Joints { @pose(ledger).joints(@center(ledger)) }

// The point on the pole that she holds. After she lets go, the pole topples toward the runway.
pub fn Flight.pole_top(self, ledger: Ledger) -> Vector {
  release = @release else return @joints(ledger).hand
  falling = @seconds - release.seconds
  angle = min(release.pole_angle + 0.15 * falling + 0.5 * falling * falling, pi - 0.06)
  pit.box + toward(angle) * @gear.length()
}

// The straight line from the box to her hand, when her center of mass is at `center`.
fn Flight.chord(self, center: Vector) -> Vector {
  poses.vaulting(@progress).joints(center).hand - pit.box
}

fn Flight.squeeze(self, center: Vector) -> F64 { @gear.length() - @chord(center).length() }

fn Flight.strain(self, center: Vector) -> Int {
  claim result == strain_in(@gear, @progress, center)

  millijoules(@gear.strain(@squeeze(center)))
}

// The millijoules in a pole that reaches from the box to her hand.
spec fn strain_in(gear: Gear, progress: F64, center: Vector) -> Int {
  opaque

  hand = poses.vaulting(progress).joints(center).hand
  millijoules(gear.strain(gear.length() - (hand - pit.box).length()))
}

// Her muscles work only while she holds the pole and moves her body, and do no more than that move
// bends it. She can't take a move back and be paid for it again.
spec fn is_earned(effort: Int, before: Flight, after: Flight, center: Vector) -> Bool {
  bent_by_her =
    strain_in(before.gear, after.progress, center) - strain_in(before.gear, before.progress, center)
  (effort == 0 or (before.is_on_pole() and after.progress > before.progress))
    and 0 <= effort <= max(0, bent_by_her)
    and after.progress >= before.progress
}

// Her muscles' work counts as stored, and all that she gains counts as returned, whoever paid.
spec fn goes_through_pole(was: Ledger, now: Ledger) -> Bool {
  now.stored - was.stored >= now.worked - was.worked
    and now.returned - was.returned >= max(0, now.carried() - was.carried())
}

// What one step in the air may do, where `was` and `now` are the books before and after it. Once
// she has let go, the pole takes nothing and gives nothing.
pub spec fn is_fair_step(before: Flight, was: Ledger, after: Flight, now: Ledger) -> Bool {
  is_pole_idle = not after.is_on_pole() and (now.stored, now.returned) == (was.stored, was.returned)
  is_earned(now.worked - was.worked, before, after, before.center(was))
    and goes_through_pole(was, now)
    and (before.is_on_pole() or is_pole_idle)
}

// `aim` is the progress that the player asks for.
pub fn Flight.advance(edit self, edit ledger: Ledger, aim: F64, seconds: F64) {
  proved require 0.0 <= aim <= poses.turned and 0.0 < seconds <= 1.0
  claim is_fair_step(old self, old ledger, self, ledger)

  // In the air her muscles can only bend the pole, so it has stored all that they give her.
  claim before Ledger.transfer(_, from, to, _) { from != :muscle or to == :bend }

  @seconds += seconds
  if @has_landed { return }
  if @bracing(ledger) == 0.0 { @move_body(edit ledger, aim, seconds) }
  @travel(edit ledger, seconds)
  @peak = max(@peak, ledger.elevation())
  if @is_on_pole() and @is_pole_spent(ledger) { @let_go(edit ledger) }
  if @heading.y < 0.0 and ledger.elevation() <= landing_height {
    ledger.transfer(:speed, :lost, ledger.speed)
    @has_landed = true
  }
}

// Lifting her hips against a loaded pole bends it further, which is how her muscles add energy.
fn Flight.move_body(edit self, edit ledger: Ledger, aim: F64, seconds: F64) {
  proved require 0.0 <= aim <= poses.turned and 0.0 < seconds <= 1.0
  claim is_fair_step(old self, old ledger, self, ledger)
  claim identical(self, Flight { ..old self, progress: @progress })

  quickest = if @progress < poses.inverted { swing_seconds } else { turn_seconds }
  step = (aim - @progress).clamp(0.0, seconds / quickest)
  if @progress + step == @progress { return }
  strain_before = @strain(@center(ledger))
  @progress += step
  if not @is_on_pole() { return }

  work = @strain(@center(ledger)) - strain_before
  if work > 0 { load_pole(edit ledger, work) } else { ledger.transfer(:bend, :lost, -work) }
  drag = early_swing_drag * step * ramp(@seconds, hang_seconds, 0.0)
  ledger.transfer(:speed, :lost, share_of(ledger.speed, drag))
}

// When she's nearly still she has no momentum to spare, and it's all muscle.
fn load_pole(edit ledger: Ledger, work: Int) {
  claim 0 <= ledger.worked - old ledger.worked <= work and goes_through_pole(old ledger, ledger)

  from_speed = min(share_of(work, 1.0 - muscle_share), ledger.speed / 100)
  ledger.transfer(:speed, :bend, from_speed)
  ledger.transfer(:muscle, :bend, work - from_speed)
}

fn Flight.travel(edit self, edit ledger: Ledger, seconds: F64) {
  claim ledger.worked == old ledger.worked and goes_through_pole(old ledger, ledger)
  claim @is_on_pole()
    or (ledger.stored, ledger.returned) == (old ledger.stored, old ledger.returned)
  claim identical(self, Flight { ..old self, x: @x, heading: @heading })

  before = @velocity(ledger)
  after = before + @acceleration(ledger) * seconds
  target = @center(ledger) + (before + after) * (seconds / 2.0)
  @x = target.x
  @heading = after.unit()
  if @is_on_pole() { bend_pole_to(edit ledger, @strain(target)) }
  climb = energy.of_height(target.y) - ledger.height
  if climb > 0 {
    ledger.transfer(:speed, :height, climb)
  } else {
    ledger.transfer(:height, :speed, -climb)
  }
}

fn bend_pole_to(edit ledger: Ledger, strain: Int) {
  if strain >= ledger.bend { return ledger.transfer(:speed, :bend, strain - ledger.bend) }
  freed = ledger.bend - strain
  useful = share_of(freed, pole_efficiency)
  ledger.transfer(:bend, :speed, useful)
  ledger.transfer(:bend, :lost, freed - useful)
}

fn Flight.acceleration(self, ledger: Ledger) -> Vector {
  weight = at(0, -gravity)
  if not @is_on_pole() { return weight }
  center = @center(ledger)
  push = @chord(center).unit() * (@gear.force(@squeeze(center)) / mass)

  // Steering acts across her path, so it does no work, and it needs some speed to work with.
  across = @heading.normal()
  weight + push + across * (across.x * @steering(ledger) * ramp(ledger.pace(), 0.5, 1.5))
}

// A vaulter presses on the pole so as to peak over the bar. This is the forward push that she
// wants. It's too weak to save a vault on the wrong pole or grip.
fn Flight.steering(self, ledger: Ledger) -> F64 {
  crossing_speed = energy.of_speed(1.5)
  climb_left = max(0.02, energy.meters_of_lift(ledger.speed + ledger.bend - crossing_speed))
  recoil_seconds = 0.1 * energy.meters_of_lift(ledger.bend).sqrt()
  seconds_left = (2.0 * climb_left / gravity).sqrt() + recoil_seconds

  // While the pole still leans back it will slow her, so she needs more than the average speed.
  lean = max(0.0, -@chord(@center(ledger)).unit().x)
  wanted = (pit.bar_x - @x) / seconds_left * (1.0 + 0.95 * lean)
  (17.0 * (wanted - @velocity(ledger).x)).clamp(-steering_limit, steering_limit)
}

// The pole has nothing more for her once it's straight again, or once she stops rising. A soft one
// can balance her weight, and would otherwise hold her in the air for good. One that nearly does
// lifts her at a crawl, until her hands give out.
fn Flight.is_pole_spent(self, ledger: Ledger) -> Bool {
  @velocity(ledger).y < 0.1
    or (@seconds > 0.1 and @squeeze(@center(ledger)) <= 0.0)
    or @seconds > longest_hold_seconds
}

fn Flight.let_go(edit self, edit ledger: Ledger) {
  ledger.transfer(:bend, :lost, ledger.bend)
  @release = Release { seconds: @seconds, pole_angle: @chord(@center(ledger)).angle() }
}
