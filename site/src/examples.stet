// Well-known braids and derivations to start from.
import ./drafts { Draft }
import ./words { Say, in_every_language, say }

pub type Kind = link | derivation | puzzle

pub table Example | kind: Kind  | title: Say     | words: Str {
  trefoil         | :link       | :trefoil       | "s1^3"
  figure_eight    | :link       | :figure_eight  | "(s1 s2^-1)^2"
  hopf            | :link       | :hopf          | "s1^2"
  solomon         | :link       | :solomon       | "s1^4"
  whitehead       | :link       | :whitehead     | "(s1 s2^-1)^2 s1"
  borromean       | :link       | :borromean     | "(s1 s2^-1)^3"
  turks_head      | :link       | :turks_head    | "(s1 s2^-1)^7"
  torus           | :link       | :torus         | "(s1 s2 s3)^6"
  full_twist      | :derivation | :full_twist    | "(s1 s2)^3\n= s1 s2 s1 s1 s2 s1\n= (s1 s2 s1)^2"
  conjugates      | :derivation | :conjugates    | "(s1 s2) s1 (s1 s2)^-1\n= s2 s1 s2 s2^-1 s1^-1\n= s2 s1 s1^-1\n= s2"
  two_trefoils    | :derivation | :two_trefoils  | "(s1 s2)^2\n= s1 s1 s2 s1\n~ s1^3 s2\n~ s1^3"
  untangle        | :puzzle     | :untangle      | "s1 s2 s1 s2^-1 s1^-1 s2^-1\n= e"
  pass_through    | :puzzle     | :pass_through  | "s1 s2^2 s1^-1\n= s2^-1 s1^2 s2"
  drop_a_strand   | :puzzle     | :drop_a_strand | "s1 s2^2\n~ s1^2"
}

// In the page's language.
pub fn Example.draft(self) -> Draft { @draft_under(say(@title)) }

// The editor keeps its text when the page's language changes, so it may have any of these.
pub fn Example.draft_in_each_language(self) -> List<Draft> {
  in_every_language(@title).map(it => @draft_under(it))
}

pub const every_text: List<Text> =
  Example.all.flat_map(it => it.draft_in_each_language()).map(it => it.text)

// A derivation opens at its last line, ready to go on, and anything else at its first.
fn Example.draft_under(self, title: Str) -> Draft {
  caret_line = if @kind == :derivation { @words.lines().size + 1 } else { 2 }
  Draft { text: "# {title}\n{@words}", caret_line }
}
