// Helpers for the owner's worked cases, which are set in a project called Clinic. Each case is with
// the other tests of its feature.
import server/scenarios { Reply }
import ./office { Office, change_body, column, new_office, sign_up }

// Ann is the only manager and an engineer, dee is a drafter, and cy is a checker.
pub fn open_clinic(sheets: [Str] = ["A-1", "A-2", "A-3"]) -> Office {
  clinic = new_office(sign_up("ann"))
  clinic.set_roles("ann", ["manager", "engineer"])
  (dee, cy) = (clinic.hire("dee", ["drafter"]), clinic.hire("cy", ["checker"]))
  clinic.add_sheets(sheets)
  Office { ..clinic, drafter: dee, checker: cy }
}

pub fn submit_as(clinic: Office, title: Str, sheets: [Str]) -> Reply {
  clinic.engineer.post("{clinic.path}/changes", change_body(sheets, title))
}

pub fn standing(change: Reply) -> Text {
  expect change.status() is 200 | 201
  "{change.text_at("status")}, back_out {change.json_at("back_out")}"
}

pub fn titles(reply: Reply, list: Str) -> List<Text> { column(reply, list, "title") }

pub fn accept_on(clinic: Office, change: Str, sheets: [Str]) {
  for sheet in sheets {
    expect clinic.accept(clinic.checker, change, sheet).status() == 200
  }
}

pub fn group_list(clinic: Office) -> List<Text> {
  reply = clinic.get("groups")
  List.filled_by(reply.int_at("groups.size"), i => {
    "{titles(reply, "groups.{i}.changes").join(" and ")}, cut_off {reply.json_at("groups.{i}.cut_off")}"
  })
}

pub fn issue_list(clinic: Office, sheet: Str) -> Text {
  issued = clinic.issue([sheet])
  expect issued.status() == 201
  sheets = List.filled_by(issued.int_at("sheets.size"), i => {
    "{issued.text_at("sheets.{i}.number")} at {issued.int_at("sheets.{i}.revision")}"
  })

  "{titles(issued, "changes").join(" and ")}: {sheets.join(", ")}"
}
