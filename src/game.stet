// One playing of the game. It takes the player's lines, and returns the pages to print.
import ./advice
import ./command { Command, Mistake }
import ./desk { Desk, Refusal }
import ./finale
import ./letter { Letter }
import ./manual
import ./page { Page }
import ./post { Correspondence }
import ./report
import ./scenes
import ./story { Story }

pub type Game { post: Correspondence, desk: Desk, pub readonly is_over: Bool }

// `uses nothing` keeps the clock and chance out of every judgment.
pub fn Game.new(story_number: Int) -> Game uses nothing {
  post = Correspondence.new(Story.new(story_number))
  Game { desk: Desk.new(post.draft()), post, is_over: false }
}

pub fn Game.opening(self) -> Page {
  var page = Page.new()
  scenes.opening(edit page, @post)
  manual.help(edit page)
  @begin_turn(edit page)
  page
}

pub fn Game.respond(edit self, line: [u8]) -> Page uses nothing {
  require not @is_over

  var page = Page.new()
  @obey(command.parse(line), edit page) catch e {
    page.paragraph(match e {
      Mistake(mistake) => mistake.message
      Refusal(refusal) => refusal.message
    })
  }

  page.gap()
  page
}

fn Game.obey(edit self, command: Command, edit page: Page) {
  // A command that's refused changes nothing, and nothing reaches a reader until it's sent.
  claim if fails { self == old self }
  claim if command is not (:send | :burn) { @post == old @post }

  match command {
    :revise(revision) => {
      @desk.revise(revision)
      @show_desk(edit page)
    }
    :undo => {
      @desk.undo()
      @show_desk(edit page)
    }
    :show => @show_desk(edit page)
    :greetings => scenes.greetings(edit page, @post.writer())
    :check => {
      advice.counts(edit page, @post.reader(@post.writer().other()), @desk.letter, @desk.draft)
      advice.verdict(edit page, @post, @desk.letter)
    }
    :notes => advice.notes(edit page, @post)
    :letters => scenes.letters_read(edit page, @post)
    :rules => manual.rules(edit page)
    :send => @end_turn(@desk.letter, edit page)
    :burn => @end_turn(none, edit page)
    :help => manual.help(edit page)
    :quit => {
      page.paragraph("The aunts put the kettle away.")
      @is_over = true
    }
  }
}

fn Game.show_desk(self, edit page: Page) {
  scenes.show_letter(edit page, @desk.letter, @post.writer())
  advice.verdict(edit page, @post, @desk.letter)
}

fn Game.begin_turn(self, edit page: Page) {
  scenes.turn(edit page, @post, @desk.draft)
  page.paragraph("Revise the letter, and then type send. Type help for the commands.")
  page.gap()
}

fn Game.end_turn(edit self, sent: Letter?, edit page: Page) {
  before = @post
  judgments = @post.dispatch(sent)
  report.delivery(edit page, before, sent is none, judgments)
  page.paragraph(report.standing(@post.reader(before.writer().other())))

  if @post.discoverer() is some(discoverer) {
    finale.found_out(edit page, @post, discoverer)
    @is_over = true
  } else if @post.is_finished() {
    finale.tea(edit page, @post)
    @is_over = true
  } else {
    @desk = Desk.new(@post.draft())
    @begin_turn(edit page)
  }
}
