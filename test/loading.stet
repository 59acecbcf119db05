// Loads a script late: over an older one, or on the first Tab.
import io
import tabwright { Command, Option, compile }
import ../tests/kube { pod_tool }
import ../tests/shell { Typing, type_lines, use_programs, write_program }

fn load_over_older_script(folder: Path) {
  older = Command {
    name: "tool",
    options: [Option { names: ["--json"] }],
    subcommands: [Command { name: "build" }, Command { name: "clean" }],
  }

  newer = Command { name: "tool", subcommands: [Command { name: "bake" }] }
  io.save("{folder}/newer.bash", compile(newer).bash_script(), durable: false)
  _ = type_lines(folder, compile(older).bash_script(), "", [
    Typing { keys: "tool b\t", expected: "[build]" },
    Typing { keys: "source ../newer.bash\ntool b\t", expected: "[bake]" },
    Typing { keys: "tool c\t", expected: "[c]" },
    Typing { keys: "tool --j\t", expected: "[--j]" },
  ])
}

// Bash tries again if a completion returns 124. The script's tables have to outlive the function
// that loaded them.
fn load_on_first_tab(folder: Path) {
  write_program(folder, "lister", "echo my pod")
  io.make_folders("{folder}/work", durable: false)
  io.save("{folder}/work/tool.bash", compile(pod_tool()).bash_script(), durable: false)
  loader = `load() { source tool.bash && return 124; }; complete -D -F load`
  _ = type_lines(folder, "# Nothing is loaded yet.", "{use_programs}; {loader}", [
    Typing { keys: "tool b\t", expected: "[build]" },
    Typing { keys: "tool --pod m\t", expected: "[--pod][my pod]" },
  ])
}

fn main() {
  io.with_temp_folder(folder => {
    load_over_older_script(folder)
    load_on_first_tab(folder)
  })
}
