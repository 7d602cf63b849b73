// The whole server against a model. model.tests has the model and its actions, and driver.tests
// takes those on both and compares them.
import keys
import server/scenarios
import ./driver { play }
import ./model { Action, HoleId, LoadId, PlanRequest, Thirties, Weight, Which }
import ./scenes

with scenarios
with Keys, keys.KeyChecks = scenes.secrets()

type Actions = List<Action> where it.size <= 16

test "the server agrees with a model that follows each kilogram" (actions: Actions) {
  set_time_limit(5m)
  play(actions)
}

type Share = Int where 1 <= it <= 3  // In thirties, so that the trucks have enough for several.
type HoleEvent = lay(Which, Share) | finish(Which, Share) | confirm(Which, Share) | withdraw | pass
type HoleEvents = List<HoleEvent> where it.size <= 6

// Runs of any actions seldom come back to the same hole.
test "the server agrees with the model on one hole, in whatever order its entries come" (
  hole: HoleId,
  events: HoleEvents,
) {
  set_time_limit(5m)
  play(events.map(event => match event {
    :lay(t, n) => Action.patch_part(t, hole, n, none)
    :finish(t, n) => Action.patch(t, hole, n, none)
    :confirm(t, n) => Action.confirm_patch(t, hole, n, none)
    :withdraw => Action.withdraw(hole)
    :pass => Action.pass(4)
  }))
}

// The holes are the other truck's stop, its own and a free one. Load 3 is on the other truck.
test "the server agrees with the model on each entry that a crew can make for a hole" {
  set_time_limit(5m)
  hole = each(1, 2, 3)
  play([
    :patch_part(0, hole, 1, none),
    :patch(0, hole, 1, 3),
    :patch(0, hole, 1, none),
    :give_up(0, hole),
    :accept(0, hole),
    :confirm_patch(0, hole, 1, 3),
    :confirm_patch(0, hole, 1, none),
  ])
}

type LoadEvent =
  | correct(Weight)
  | lay(Which, Share)
  | hand_over(Which, Share)
  | discard(Which, Share)
  | reload(Thirties)
  | pass

type LoadEvents = List<LoadEvent> where it.size <= 8

// Runs of any actions seldom come back to the same load. This is load 1, which is 240 kg, and is
// cold after one `pass`.
test "the server agrees with the model on one load, in whatever order it's used and corrected" (
  events: LoadEvents,
) {
  set_time_limit(5m)
  play(events.map(event => match event {
    :correct(n) => Action.correct(1, n)
    :lay(t, n) => Action.patch_part(t, 2, n, 1)
    :hand_over(t, n) => Action.hand_over(t, n, 1)
    :discard(t, n) => Action.discard(t, n, 1)
    :reload(n) => Action.load(0, n, :usual)
    :pass => Action.pass(7)
  }))
}

// Truck 0 has 240 kg of load 1 and 90 of load 2. Neither, the second or both have expired.
test "the server agrees with the model on a handover, however late it's recorded" {
  set_time_limit(5m)
  named: List<LoadId?> = [none, 1, 2, 3]
  load = named[each(0..4)]
  play([
    :pass(each(3, 4, 7)),
    :hand_over(0, 4, load),
    :hand_over(0, 2, load),
    :hand_over(1, 1, none),
    :hand_over(1, 1, load),
  ])
}

type FewHoles = List<HoleId> where it.size <= 4

// Runs of any actions seldom make a plan while several holes are urgent.
test "the server agrees with the model on a plan, whichever holes are urgent" (
  urgent: FewHoles,
  asked: PlanRequest,
) {
  set_time_limit(5m)
  play(urgent.map(hole => Action.set_urgency(hole, true)) + [Action.plan(asked)])
}

// Generated runs are too short to learn much, so this one takes every kind of action, and patches
// all five holes of one size.
test "the server agrees with the model through a long day" {
  set_time_limit(2m)
  play([
    :patch_part(0, 2, 1, 1),
    :set_urgency(6, true),
    :set_urgency(3, true),
    :hand_over(0, 3, none),
    :load(1, 4, :late),
    :accept(1, 3),
    :drive_to(0, 2),
    :patch(0, 2, 2, none),
    :accept(0, 6),
    :pass(4),
    :patch(1, 1, 2, 3),
    :give_up(1, 5),
    :give_up(0, 5),
    :hand_over(1, 2, 2),
    :hand_over(1, 2, 3),
    :withdraw(4),
    :withdraw(1),
    :assign(0, 4),
    :set_urgency(4, true),
    :set_urgency(3, false),
    :patch_part(1, 4, 1, none),
    :crash,
    :load(0, 8, :summery),
    :load(0, 8, :cool),
    :discard(0, 2, 5),
    :assign(0, 8),
    :assign(0, 7),
    :assign(1, 9),
    :pass(3),
    :confirm_patch(0, 3, 1, none),
    :patch(1, 5, 2, none),
    :patch(0, 6, 4, none),
    :unassign(0, 8),
    :load(1, 8, :cool),
    :confirm_patch(1, 7, 8, none),
    :drive_to(1, 7),
    :patch(1, 4, 6, none),
    :patch_part(1, 4, 1, 2),
    :patch(1, 4, 3, 4),
    :confirm_patch(0, 9, 3, none),
    :patch(0, 9, 1, none),
    :patch_part(0, 9, 1, none),
    :plan(PlanRequest { first: 1, has_both: true, batch: :usual, reserve: 2, is_preview: false }),
    :pass(10),
    :discard(0, 3, none),
    :discard(1, 8, none),
    :correct(1, 10),
    :correct(3, 7),
  ])
}

test "the server agrees with the model on corrections, at each limit" {
  set_time_limit(2m)
  play([
    :correct(4, 1),
    :correct(1, 18),  // The truck also has 90 kg of another load.
    :correct(1, 17),
    :correct(1, 17),
    :hand_over(0, 4, 1),
    :patch(0, 2, 2, 1),
    :correct(1, 5),
    :correct(1, 6),  // It has none of this load left.
    :plan(PlanRequest { first: 0, has_both: true, batch: :usual, reserve: 2, is_preview: false }),
    :hand_over(1, 1, 1),
    :correct(1, 5),  // What's handed back can be taken off.
    :correct(3, 1),
    :pass(7),
    :crash,
    :correct(2, 21),
    :correct(2, 20),
    :correct(1, 6),
    :discard(0, 8, 2),
    :correct(2, 21),  // There's room for the difference, but the load would never have fitted.
  ])
}
