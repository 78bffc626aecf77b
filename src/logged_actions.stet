// How an action is written to the log. These shapes exist only for saved data: deadlines and the
// time last heard came after the first logs, so an add and a pull each have two cases here.
part of changes

pub type LoggedAction =
  | add(setting: Setting, value: Value)
  | add_until(setting: Setting, value: Value, deadline: Moment)
  | pull(applied: CommandId)
  | report(applied: CommandId, heard: Moment)
  | resume_after(applied: CommandId)
  | withdraw(id: CommandId)
  | amend(id: CommandId, value: Value)
  | expire

pub Action is StandIn {
  fn stand_in(self) -> LoggedAction {
    match self {
      :add(setting, value, none) => :add(setting, value)
      :add(setting, value, some(deadline)) => :add_until(setting, value, deadline)
      :pull(applied, none) => :pull(applied)
      :pull(applied, some(heard)) => :report(applied, heard)
      :resume_after(applied) => :resume_after(applied)
      :withdraw(id) => :withdraw(id)
      :amend(id, value) => :amend(id, value)
      :expire => :expire
    }
  }

  fn from_stand_in(take logged: LoggedAction) -> Action? {
    match take logged {
      :add(setting, value) => :add(setting, value, none)
      :add_until(setting, value, deadline) => :add(setting, value, deadline)
      :pull(applied) => :pull(applied, none)
      :report(applied, heard) => :pull(applied, heard)
      :resume_after(applied) => :resume_after(applied)
      :withdraw(id) => :withdraw(id)
      :amend(id, value) => :amend(id, value)
      :expire => :expire
    }
  }
}

// A restart applies the very action that was logged.
pub proof fn reads_back(action: Action) { claim Action.from_stand_in(action.stand_in()) == action }
