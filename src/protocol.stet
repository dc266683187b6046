// Parses a line into a request. README.md lists the commands.
import ./names { Name }
import ./rejection { Rejection }
import ./words { Words }

pub type Request = write(Write)

pub type Write = | add_theme(name: Name)

pub fn parse(line: [u8]) -> Request {
  var input = words.split(line)
  request = parse_command(edit input)
  input.finish()
  request
}

fn parse_command(edit input: Words) -> Request {
  match input.text("a command") {
    "theme" => :write(:add_theme(input.name("a theme")))
    else => fail Rejection(:bad_request, "there's no such command")
  }
}
