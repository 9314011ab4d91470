// Asks the user for lines: with a line editor on a terminal, and otherwise from standard input.
import io
import screen_io
import terminal
import extra/prompt
import extra/tui

// `interrupted` is Ctrl-C, and `ended` is Ctrl-D or the end of the input. A line needn't be text,
// since a proof may have been wrapped in the middle of a character.
pub type Reply = line(List<u8>) | interrupted | ended

// `has_asked_for_yes` is true if the latest question was one for a yes or a no.
pub type Questions { editor: prompt.Input?, input: io.Reader, has_asked_for_yes: Bool = false }

pub fn Questions.new() -> Questions {
  editor = if Terminal.is_terminal(:input) { some(prompt.Input.new("", [])) } else { none }
  Questions { editor, input: io.stdin() }
}

pub fn Questions.ask(edit self, label: Str) -> Reply {
  @has_asked_for_yes = false
  if edit @editor is some(editor) {
    { return edit_line(edit editor, label) } catch terminal.NoTerminal(_) {}
  }

  @editor = none
  @read_plain_line(label)
}

// Anything but a yes is a no, including Ctrl-C and the end of the input.
pub fn Questions.confirm(edit self, question: Str) -> Bool {
  claim before prompt.confirm(_, on_enter) { on_enter == false }
  claim if succeeds and result {
    prompt.confirm returned true
      or (last io.Reader.read_line returned some(line) and is_yes(line.utf8_lossy()))
  }

  @has_asked_for_yes = true
  if @editor is not none {
    { return confirm_on_terminal(question) } catch terminal.NoTerminal(_) {}
  }

  :line(answer) = @read_plain_line("{question} [y/N]") else return false
  answer.utf8_lossy().trim().lower_ascii() is "y" | "yes"
}

spec fn is_yes(answer: Str) -> Bool {
  answer.trim().lower_ascii() == "y" or answer.trim().lower_ascii() == "yes"
}

// A script writes its yes or no without waiting for the question. If that was never asked, this
// drops the answer, which would otherwise be run as a command.
pub fn Questions.skip_unasked_answer(edit self) {
  if not @has_asked_for_yes and not Terminal.is_terminal(:input) { _ = @input.read_line() }
}

fn confirm_on_terminal(question: Str) -> Bool {
  terminal.prompt(screen => with screen_io.ScreenIo = screen {
    prompt.confirm(question, false) catch screen_io.Interrupted(_) { false }
  })
}

fn edit_line(edit editor: prompt.Input, label: Str) -> Reply {
  editor.label = [tui.Run { text: label }]
  match terminal.prompt(screen => with screen_io.ScreenIo = screen { editor.read() }) {
    :text(typed) => :line(copy typed.bytes)
    :interrupted => :interrupted
    :eof => :ended
  }
}

// A terminal that can't be drawn on still shows the label, but a pipe's output has only answers.
fn Questions.read_plain_line(edit self, label: Str) -> Reply {
  if Terminal.is_terminal(:input) { io.print_error(label) }
  line = @input.read_line() else return :ended
  :line(line)
}
