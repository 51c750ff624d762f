// One playing of the game. It takes the player's lines, and returns the pages to print.
import ./advice
import ./command { Command, Mistake }
import ./desk { Desk, Refusal }
import ./finale
import ./letter { Letter }
import ./manual
import ./page { Page }
import ./post { Correspondence }
import ./report
import ./scenes
import ./story { Story }

pub type Game { post: Correspondence, desk: Desk, pub readonly is_over: Bool }

// `uses nothing` keeps the clock and chance out of every judgment.
pub fn Game.new(story_number: Int) -> Game uses nothing {
  post = Correspondence.new(Story.new(story_number))
  Game { desk: Desk.new(post.draft()), post, is_over: false }
}

pub fn Game.opening(self) -> Page {
  var page = Page.new()
  scenes.opening(edit page, @post)
  manual.help(edit page)
  @begin_turn(edit page)
  page
}

pub fn Game.respond(edit self, line: [u8]) -> Page uses nothing {
  require not @is_over

  // A line that isn't a command costs nothing, and one that is does just what that command does.
  claim if command.parse(line) returns parsed {
    @has_obeyed(old self, parsed)
  } else {
    self == old self
  }

  var page = Page.new()
  @obey(command.parse(line), edit page) catch e {
    page.paragraph(match e {
      Mistake(mistake) => mistake.message
      Refusal(refusal) => refusal.message
    })
  }

  page.gap()
  page
}

fn Game.obey(edit self, command: Command, edit page: Page) {
  // A command that's refused changes nothing, and nothing reaches a reader until it's sent.
  claim if fails { self == old self }
  claim if command is not (:send | :burn) { @post == old @post }
  claim @has_obeyed(old self, command)

  match command {
    :revise(revision) => {
      @desk.revise(revision)
      @show_desk(edit page)
    }
    :undo => {
      @desk.undo()
      @show_desk(edit page)
    }
    :show => @show_desk(edit page)
    :greetings => scenes.greetings(edit page, @post.writer())
    :check => {
      advice.counts(edit page, @post.reader(@post.writer().other()), @desk.letter, @desk.draft)
      advice.verdict(edit page, @post, @desk.letter)
    }
    :rehearse => advice.rehearsal(edit page, @post, @desk.letter)
    :notes => advice.notes(edit page, @post)
    :letters => scenes.letters_read(edit page, @post)
    :rules => manual.rules(edit page)
    :send => @end_turn(@desk.letter, edit page)
    :burn => @end_turn(none, edit page)
    :help => manual.help(edit page)
    :quit => {
      page.paragraph("The aunts put the kettle away.")
      @is_over = true
    }
  }
}

// Whether this is what the command should make of the game as it was `before`.
spec fn Game.has_obeyed(self, before: Game, command: Command) -> Bool {
  is_same_turn = @post == before.post and @is_over == before.is_over
  match command {
    :send => @post.follows(before.post, before.desk.letter)
    :burn => @post.follows(before.post, none)
    :revise(revision) => if desk.is_possible(revision, before.desk.letter) {
      is_same_turn
        and desk.is_carried_out(revision, before.desk.letter, @desk.letter, before.desk.draft)
        and before.desk.is_undone(@desk)
    } else {
      self == before
    }
    :undo => is_same_turn and @desk.is_undone(before.desk)
    :quit => @is_over and @post == before.post
    :show | :greetings | :check | :rehearse | :notes | :letters | :rules | :help => self == before
  }
}

fn Game.show_desk(self, edit page: Page) {
  scenes.show_letter(edit page, @desk.letter, @post.writer())
  advice.verdict(edit page, @post, @desk.letter)
}

fn Game.begin_turn(self, edit page: Page) {
  scenes.turn(edit page, @post, @desk.draft)
  page.paragraph("Revise the letter, and then type send. Type help for the commands.")
  page.gap()
}

fn Game.end_turn(edit self, sent: Letter?, edit page: Page) {
  claim @post.follows(old @post, sent)

  // The game goes on until a discovery or the meeting, and the next turn starts with a clean desk.
  claim @is_over == (old @is_over or @post.discoverer() is not none or @post.is_finished())
  claim @is_over or @desk == Desk.new(@post.draft())

  before = @post
  judgments = @post.dispatch(sent)
  recipient = @post.reader(before.writer().other())
  report.delivery(edit page, before, sent is none, judgments, recipient)
  page.paragraph(report.standing(recipient))

  if @post.discoverer() is some(discoverer) {
    finale.found_out(edit page, @post, discoverer)
    @is_over = true
  } else if @post.is_finished() {
    finale.tea(edit page, @post)
    @is_over = true
  } else {
    @desk = Desk.new(@post.draft())
    @begin_turn(edit page)
  }
}
