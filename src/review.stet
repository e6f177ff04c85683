// The local paper's account of a concert, passage by passage.
import ./calendar { occasion, term_name }
import ./choir { Member }
import ./concerts { Concert, Performance, SungPassage }
import ./marking { presence }
import ./music { Part }
import ./prose { capitalized, listed, paragraph }
import ./singers { Percent }
import ./singing { Showing, Sung }
import ./songs { Passage, SongId }

// These go by the mark alone, so they judge a passage without saying what happened in it.
table impressions(mark: Percent) -> [Text; 4] {
  90..=100 => ["Glorious.", "The hall held its breath.", "It rang like a bell.", "Spine-tingling."]
  75..=89  => ["Warm and sure.", "Handsomely sung.", "A pleasure to hear.", "Heads nodded along."]
  55..=74  => ["Frayed at the edges.", "It held, just.", "Brave, if blurred.", "A little muddy."]
  30..=54  => ["A tangle.", "Parents studied their shoes.", "Heavy going.", "The seams showed."]
  else     => ["It fell apart.", "An ordeal for everyone.", "A shipwreck.", "Best forgotten."]
}

table star_rating(score: Percent) -> Str {
  78..=100 => "***** A night that the town will talk about for years."
  64..=77  => "**** A fine concert, and a long ovation."
  50..=63  => "*** An enjoyable evening, warmly received."
  35..=49  => "** Polite applause, mostly from relatives."
  else     => "* The refreshments were excellent."
}

// What a singer's voice made of the line that they were on.
type Sound = as_written | jumped_an_octave | left_gaps | silent

fn sound(sung: Sung, passage: Passage) -> Sound {
  part = sung.part else return :silent  // They're lost.
  if sung.notes.all(note => note is none) { return :silent }
  if sung.notes.has(none) { return :left_gaps }
  is_as_written = every beat, written in passage.line(part).notes { sung.notes[beat] == written }
  if is_as_written { :as_written } else { :jumped_an_octave }
}

// One passage of a concert.
data Scene {
  members: [Member],
  song: SongId,
  passage: read Passage,
  sung: [Sung],
  sounds: List<Sound>,  // One for each member.
  turn: Size,           // Picks among wordings, so that neighboring passages differ.
}

fn Scene.showing(self, at: Size) -> Showing { @sung[at].showing(@members[at].part(@song)) }
fn Scene.wording(self, choices: [Text]) -> Text { choices[@turn % choices.size] }

fn Scene.names_where(self, is_named: fn(Size) -> Bool) -> List<Text> {
  var names = List<Text>()
  for at in 0..@members.size {
    if is_named(at) { names.push(@members[at].singer.name) }
  }

  names
}

// What came of following a leader. Each follower is named in the sentence for just one of these.
type Following = helped | strayed | silent

fn Scene.following(self, at: Size) -> Following {
  if @sounds[at] is :silent {
    :silent
  } else if @showing(at) is :leaned {
    :helped
  } else {
    :strayed
  }
}

// Returns some words for each leader who was followed in this way. `tell` is given the followers'
// names, and the leader's name and part.
fn Scene.for_each_leader(
  self,
  following: Following,
  tell: fn(Str, Str, Part) -> Text,
) -> List<Text> {
  var told = List<Text>()
  for leader, member in @members {
    followers =
      @names_where(at => @sung[at].outcome == :follows(leader) and @following(at) == following)
    if followers.is_empty() { continue }
    told.push(tell(listed(followers), member.singer.name, member.part(@song)))
  }

  told
}

// Staying on the line isn't enough. They have to sound at least half of it, and if its high or low
// notes are what's hard, to reach the furthest of those without changing octave.
fn Scene.got_through(self, at: Size, part: Part) -> Bool {
  line = @passage.line(part)
  notes = @sung[at].notes
  if @sung[at].part != part or 2 * notes.count(note => note is not none) < notes.size {
    return false
  }

  match line.hazard {
    some(:high) => notes.has(line.notes.max())
    some(:low) => notes.has(line.notes.min())
    else => true
  }
}

// How a section got through its difficult passage, if this is one.
fn Scene.hazard_sentence(self, part: Part) -> Text? {
  hazard = (try @passage.line(part).hazard).description
  section = @names_where(at => @members[at].part(@song) == part).size
  if section == 0 { return none }
  cleared = @names_where(at => @members[at].part(@song) == part and @got_through(at, part)).size
  if cleared == section {
    "The {part.section} {@wording(["cleared", "came through", "made light of"])} their {hazard}."
  } else if cleared == 0 {
    "The {part.section} {@wording(["foundered on", "came to grief on", "were undone by"])} their {hazard}."
  } else {
    "{cleared} of the {section} {part.section} got through their {hazard}."
  }
}

fn Scene.leading_sentence(self) -> Text? {
  clauses = @for_each_leader(:helped, (followers, leader, _) => {
    "{leader} {@wording(["carried", "steadied", "led"])} {followers}"
  })

  if clauses.is_empty() { none } else { clauses.join("; ") + "." }
}

fn Scene.pulling_sentences(self) -> List<Text> {
  @for_each_leader(:strayed, (followers, leader, part) => {
    verb = @wording(["followed", "drifted after", "went with", "slid after"])
    "{followers} {verb} {leader} onto the {part.name} line."
  })
}

fn Scene.silent_follower_sentences(self) -> List<Text> {
  @for_each_leader(:silent, (followers, leader, part) => {
    "{followers} tried to follow {leader} on the {part.name} line, but could not reach a single note."
  })
}

fn Scene.lost_sentence(self) -> Text? {
  lost = @names_where(at => @showing(at) == :lost)
  if lost.is_empty() { return none }
  fate = @wording(["fell silent", "lost the thread", "could only mouth the words"])
  "With nobody to follow, {listed(lost)} {fate}."
}

fn Scene.range_sentences(self) -> List<Text> {
  var sentences = List<Text>()
  skipping = @names_where(at => @sounds[at] is :left_gaps)
  moving = @names_where(at => @sounds[at] is :jumped_an_octave)
  if not skipping.is_empty() {
    sentences.push("{listed(skipping)} left gaps where the notes were out of reach.")
  }

  if not moving.is_empty() {
    sentences.push("{listed(moving)} had to jump an octave to stay in range.")
  }

  sentences
}

fn lines_were(parts: [Part], state: Str) -> Text? {
  if parts.is_empty() { return none }
  "The {listed(parts.map(part => copy part.name))} {if parts.size == 1 { "line was" } else { "lines were" }} {state}."
}

fn Scene.balance_sentences(self) -> List<Text> {
  lines = Part.all.map(part => presence(@members, @sung, @passage, part))
  missing = Part.all.filter(part => lines[Int(part)] is :missing)
  thin = Part.all.filter(part => lines[Int(part)] is :thin)
  [lines_were(missing, "missing"), lines_were(thin, "thin")].filter_map(sentence => sentence)
}

pub fn describe_passage(members: [Member], song: SongId, heard: SungPassage, turn: Size) -> Text {
  sounds = heard.sung.map(each => sound(each, heard.passage))
  scene = Scene { members, song, passage: heard.passage, sung: heard.sung, sounds, turn }
  var sentences: List<Text> = [
    "{capitalized(heard.passage.name)} ({heard.mark}): {scene.wording(impressions(heard.mark))}",
  ]
  if heard.sung.all(each => each.outcome is :lost) {
    return sentences[0] + " Not one singer found the note."
  }

  sentences.append(Part.all.filter_map(part => scene.hazard_sentence(part)))
  if heard.sung.all(each => each.outcome is :holds) {
    sentences.push("Everyone held their own line.")
  }

  if scene.leading_sentence() is some(sentence) { sentences.push(sentence) }
  sentences.append(scene.pulling_sentences())
  sentences.append(scene.silent_follower_sentences())
  if scene.lost_sentence() is some(sentence) { sentences.push(sentence) }
  sentences.append(scene.range_sentences())
  sentences.append(scene.balance_sentences())
  sentences.join(" ")
}

pub fn score_line(performance: Performance) -> Text {
  "{performance.song.title}: singing {performance.mark()}, appeal {performance.appeal}, score {performance.score()}"
}

pub fn review(concert: Concert) -> Text {
  var text = "THE GAZETTE on {occasion(concert.term).title} ({term_name(concert.term)})\n"
  for number, performance in concert.performances {
    text.add("\n{score_line(performance)}\n")
    for at, heard in performance.passages {
      turn = concert.term + number + at
      description = describe_passage(concert.members, performance.song.id, heard, turn)
      text.add("  {paragraph(description, 4).trim_start()}\n")
    }
  }

  text + "\n{star_rating(concert.score())} Score: {concert.score()}."
}
