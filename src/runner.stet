// Runs commands on the room's quiz. This is the only way in which a connection or the clock changes
// it. A command that's refused or that panics leaves it as it was.
import ./codes
import ./commands { Command, HostCommand }
import ./quiz { Quiz }
import ./refusal { Reply }
import ./saver

// Runs the commands in order as one change, so that they share a sync, and returns a reply to each
// once it's safe to send.
pub fn run(commands: [Command]) -> List<Reply> {
  claim result.size == commands.size
  claim if result.has(:ok) { saver.save returned true }

  // Apart from the disk, nothing but `apply` decides a reply.
  claim any apply_all(_, applied) returned replies {
    applied == commands
      and (result == replies or saver.save never returned true)
      and every i, reply in replies { result[i] == reply or result[i] == :refused(:not_saved) }
  }

  var quiz = saver.latest_quiz()
  replies = apply_all(edit quiz, commands)
  if replies.has(:ok) {
    if saver.save(quiz) { return replies }
  } else {
    // A refusal may be due to a change that isn't saved yet, as when a name has just been taken.
    is_unreadable = commands.all(command => command is :unreadable(_))
    if is_unreadable or saver.wait_for_earlier_changes() { return replies }
  }

  commands.map(command => reply_if_not_saved(command))
}

// A line that couldn't be read has nothing to do with the disk, so it keeps its own error.
fn reply_if_not_saved(command: Command) -> Reply {
  if command is :unreadable(why) { :refused(why) } else { :refused(:not_saved) }
}

fn apply_all(edit quiz: Quiz, commands: [Command]) -> List<Reply> {
  claim result.size == commands.size
  claim every i, reply in result { apply(command: commands[i]) returned reply }
  claim every i, command in commands {
    if command is :unreadable(why) { result[i] == :refused(why) }
  }

  var replies = List<Reply>()
  for command in commands { replies.push(apply(edit quiz, command, Clock.monotonic())) }
  replies
}

// This doesn't touch the room, so secrecy.stet can prove that a player learns no secret from it.
pub fn apply(edit quiz: Quiz, command: Command, now: MonotonicTime) -> Reply {
  {
    match command {
      :from_host(order) => apply_for_host(edit quiz, order, now)
      :draft(team, number, draft) => quiz.set_draft(team, number, draft, now)
      :tick => quiz.tick(now)
      :unreadable(why) => fail why
    }
  } catch why {
    return :refused(why)
  }

  :ok
}

fn apply_for_host(edit quiz: Quiz, command: HostCommand, now: MonotonicTime) {
  match command {
    :add_team(name) => quiz.add_team(name, codes.unused_in(quiz))
    :ask(question, seconds) => quiz.ask(question, seconds, now)
    :pause(number) => quiz.pause(number, now)
    :resume(number) => quiz.resume(number, now)
    :close(number) => quiz.close_early(number)
    :rule(number, spelling, ruling) => quiz.rule(number, spelling, ruling)
    :correct(number, solution) => quiz.correct(number, solution)
  }
}
