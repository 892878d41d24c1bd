// What the player tells the team before the start.
import ./formation { Formation }
import ./riders { PerRider, Rider, Watts, team_size }
import ./road { Road }

pub const longest_turn = 90
pub const turn_step = 10
pub const easiest_effort = 50
pub const hardest_effort = 170
pub const effort_step = 5

// Seconds on the front. A rider whose turn is 0 sits on at the back.
pub type Turn = Int where 0 <= it <= longest_turn and it % turn_step == 0

// How hard whoever is on the front rides, as a percentage of their own threshold.
pub type Effort = Int where easiest_effort <= it <= hardest_effort and it % effort_step == 0

pub fn power_at(effort: Effort, rider: Rider) -> Watts { rider.threshold * effort / 100 }

pub type Order = List<Rider> where it.size == team_size and Rider.all.all(rider => it.has(rider))

// How many `riders` the team keeps in the line. With Off, the leader alone is enough.
pub table Together | label: Str | riders: Int {
  off              | "Off"      | 1
  four             | "Four"     | 4
  five             | "Five"     | 5
  six              | "All six"  | 6
}

// The plan for one stretch of road.
pub data Tactics {
  order: Order,
  turns: PerRider<Turn>,
  formation: Formation,
  effort: Effort,
  together: Together = :off,
}

// Everyone shares the work equally, in single file, whatever the road does.
pub fn Tactics.new() -> Tactics {
  Tactics {
    order: [:anders, :bastien, :camilo, :dario, :eyob, :finn],
    turns: [30, 30, 30, 30, 30, 30],
    formation: :line,
    effort: 120,
  }
}

pub fn Tactics.turn_of(self, rider: Rider) -> Turn { @turns[Int(rider)] }

pub fn Tactics.place_of(self, rider: Rider) -> Size {
  @order.find(rider) else panic("an order has every rider")
}

pub fn Tactics.power_on_front(self, rider: Rider) -> Watts { power_at(@effort, rider) }

// The tactics for each stretch of a road.
pub type Plan = List<Tactics>

pub fn starting_plan(road: Road) -> Plan { road.stretches.map(_ => Tactics()) }
