// The command line. What the tool says of a piece is tested in end_to_end/.
import server/scenarios { start_command }
import ./end_to_end/tool { refused, run_tool, with_tool }

with scenarios

test "files that can't be read, and the command line" {
  expect run_tool(each("just x", "x sinking")) == refused(2, "\"x\": no such file or folder")
  expect run_tool("just").exit_code == 2
  expect run_tool("--help").stdout.contains("M3 = 5/4")
  expect run_tool("--help").stdout.contains("key F# minor")
  expect run_tool("--help").stdout.contains("`piano`")
}

test "a reader that goes away ends the tool with 141" {
  with_tool(() => {
    process = start_command("just sinking")
    process.close_output()
    expect process.wait_for_exit(1m) == 141
  })
}
