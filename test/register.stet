// Removes a sheet from the largest register, in a project with the longest history.
import tasks
import ./support/built { call, sign_up, timed, with_server }
import ./support/project { new_project }

fn main() {
  with_server(_ => {
    ann = sign_up("ann")
    project = new_project(ann, "ann")
    sheets = List.filled_by(10_000, n => Text("A-{n.zero_pad(30)}"))
    project.add_sheets(sheets)
    _ = tasks.map_index(400, 8, _ => {
      project.withdraw(project.submit(sheets[..500], instruction_size: 20))
    })

    // The removal makes room for another sheet.
    register: Url = "{project.path}/sheets"
    another = `{"number":"B","title":"Roof"}`
    _ = call(ann, "POST", register, another, 409)
    _ = call(ann, "DELETE", "{register}/{sheets[499]}", status: 409)
    _ = timed("remove", () => call(ann, "DELETE", "{register}/{sheets[500]}", status: 204))
    _ = call(ann, "POST", register, another, 201)
  })
}
