// Removes a sheet from the largest register, in a project with the longest history.
import tasks
import ./support/built {
  add_sheets, call, change_body, new_project, sign_up, text_in, timed, with_server,
}

fn main() {
  with_server(_ => {
    ann = sign_up("ann")
    project = new_project(ann, "ann")
    sheets = List.filled_by(10_000, n => Text("A-{n.zero_pad(30)}"))
    add_sheets(ann, project, sheets)

    body = change_body(sheets[..500], instruction_size: 20)
    _ = tasks.map_index(400, 8, _ => {
      id = text_in(call(ann, "POST", "{project}/changes", body, 201), "id")
      _ = call(ann, "POST", "{project}/changes/{id}/withdraw")
    })

    // The removal makes room for another sheet.
    another = `{"number":"B","title":"Roof"}`
    _ = call(ann, "POST", "{project}/sheets", another, 409)
    _ = call(ann, "DELETE", "{project}/sheets/{sheets[499]}", status: 409)
    _ = timed("remove", () => call(ann, "DELETE", "{project}/sheets/{sheets[500]}", status: 204))
    _ = call(ann, "POST", "{project}/sheets", another, 201)
  })
}
