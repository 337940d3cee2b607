// The stored data. Rows are kept in memory, and each change is synced to a log on disk before its
// response is sent.
import server/saved_state { Tx }
import server/store
import ./core/words { Title }

pub data Project { name: Title, created_by: Text }

data ProjectIndexes { creator: store.Index<Text> }

ProjectIndexes is store.Indexes<Text, Project> {
  fn add_keys(edit self, _id: Text, project: Project) { @creator.add(project.created_by) }
}

// The tables are private, so that handlers can only reach a row through this module.
pub type State {
  projects: store.Table<Text, Project, store.InMemory, ProjectIndexes> = store.Table(),
}

pub State is store.Tables

pub const database = saved_state.Database<State>.new()

pub State is saved_state.Stored {
  keeps_members = true

  // This runs after every change, whichever route made it. If a rule is broken, nothing is saved.
  fn rules(_before: State, after: State, edit tx: Tx) {
    tx.guard_rule(
      "a member creates at most 100 projects",
      after.projects.count_by(it => it.creator, tx.user_id) <= 100,
      message: "You have created too many projects.",
    )
  }
}

// Returns the new project's id.
pub fn State.add_project(edit self, edit tx: Tx, name: Title) -> Text {
  id = tx.new_id()
  @projects.insert(id, Project { name, created_by: tx.user_id })
  id
}
