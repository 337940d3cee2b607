// What each role in a project may do. One person may have several roles.

pub type Role = manager | engineer | drafter | checker

pub type Action =
  | manage_people
  | leave
  | add_sheet
  | remove_sheet
  | submit_change
  | add_markup
  | withdraw_change
  | draft
  | release_sheet
  | release_for_others
  | check
  | issue
  | cut_off

pub table may(role: Role, action: Action) -> Bool {
  :manager              | :manage_people or :release_for_others or :issue or :cut_off => true
  :manager or :engineer | :add_sheet or :remove_sheet or :withdraw_change => true
  :manager or :drafter  | :release_sheet                => true
  :engineer             | :submit_change or :add_markup => true
  :drafter              | :draft                        => true
  :checker              | :check                        => true
  _                     | :leave                        => true
  _                     | _                             => false
}

// Whether someone loses a role and gains none.
pub fn is_demotion(before: [Role], after: [Role]) -> Bool {
  before.any(role => not after.has(role)) and after.all(role => before.has(role))
}

expect is_demotion([:drafter, :checker], [:drafter])
expect not is_demotion([:drafter], [:drafter]) and not is_demotion([:drafter, :checker], [:manager])
