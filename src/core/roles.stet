// What each role in a project may do. One person may have several roles.

pub type Role = manager | engineer | drafter | checker

pub type Action =
  | manage_people
  | add_sheet
  | submit_change
  | withdraw_change
  | draft
  | check
  | issue

pub table may(role: Role, action: Action) -> Bool {
  :manager  | :manage_people or :add_sheet or :withdraw_change or :issue => true
  :engineer | :add_sheet or :submit_change or :withdraw_change => true
  :drafter  | :draft => true
  :checker  | :check => true
  _         | _      => false
}
