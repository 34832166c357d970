// What happens during a run, for its trace and its totals.
import ./account { Action, Cutoff }
import ./roster { AccountId }

pub type Event =
  | posted(from: AccountId, to: AccountId, action: Action)
  | lost(from: AccountId, to: AccountId)
  | duplicated(from: AccountId, to: AccountId)
  | recognized(editor: AccountId)
  | unrecognized(editor: AccountId)
  | written_off(from: AccountId, to: AccountId, units: Size)
  | cutoff(Cutoff)
  | crashed(community: Text)
  | restarted(community: Text)
  | step_begins(name: Text)

pub data Totals { posted: Int = 0, lost: Int = 0, duplicated: Int = 0, restarts: Int = 0 }

pub fn Totals.add(edit self, event: Event) {
  match event {
    :posted(_, _, _) => @posted += 1
    :lost(_, _) => @lost += 1
    :duplicated(_, _) => @duplicated += 1
    :restarted(_) => @restarts += 1
    :recognized(_)
      | :unrecognized(_)
      | :written_off(_, _, _)
      | :cutoff(_)
      | :crashed(_)
      | :step_begins(_) => {}
  }
}
