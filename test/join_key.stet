// The built server won't start with a JOIN_KEY that's too short. A scene can't try an empty one,
// since there "JOIN_KEY=" unsets it.
import exec
import settings

fn main() {
  program = settings.program("PROGRAM") else panic("PROGRAM isn't set")
  for key in [
    exec.EnvVar { name: "JOIN_KEY", value: "" },
    exec.EnvVar { name: "JOIN_KEY", value: "short" },
  ] {
    options = exec.Start { settings: [key], overrides: exec.any_environment() }
    ended = exec.run(program, options, timeout: 20s)
    if ended.status is not :exited(2) or not ended.error.contains("at least 16 characters") {
      panic("the server didn't refuse its key")
    }
  }
}
