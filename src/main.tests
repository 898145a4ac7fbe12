// The simulated machine has no real terminals, so whole jobs are run by the scripts in test/.
import exec
import server/scenarios { CommandResult, run_command }

fn with_tool(scene: fn()) {
  scenarios.run(main, autostart: false, files: [("part.nc", "G0 X0\n")], scene)
}

test "options that make no sense are refused" with scenarios {
  options = each(
    "--piece 0",
    "--max-line 0",
    "--timeout 0s",
    "--settle=-1ms",
    "--no-prompt --prompt a --reply b",
    "--status=",
    "--error=",
    "--on-error halt",
    "--on-error continue",
    "--no-prompt --prompt a",
    "--no-prompt --reply ok",
  )
  with_tool(() => {
    expect run_command("{options} part.nc mill").exit_code == 2
    expect Exec.calls.is_empty()
  })
}

test "the simulator isn't started if the file can't be read" with scenarios {
  with_tool(() => {
    expect run_command("missing.nc mill") == CommandResult {
      exit_code: 2,
      stderr: "patient-paste: \"missing.nc\": no such file or folder\n",
    }

    expect Exec.calls.is_empty()
  })
}
