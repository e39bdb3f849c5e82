// What an election is about. A form shows the message that follows each `where`.

// A ballot paper has a line for each seat, so there has to be some limit.
pub const max_seats = 100

pub type Seats = Int where 1 <= it <= max_seats, "Choose from 1 to 100 seats."

pub type Title = Text
  where not it.is_blank() and it.char_count() <= 100, "Enter a title of up to 100 characters."

pub type Paragraph = Text where it.char_count() <= 1_000, "Keep this to 1,000 characters."

pub data Details { title: Title, seats: Seats, description: Paragraph = "" }

pub type Name = Text
  where not it.is_blank() and it.char_count() <= 100, "Enter a name of up to 100 characters."

pub type ShortName = Text
  where not it.is_blank() and it.char_count() <= 10, "Enter a short name of up to 10 characters."

pub type Job = Text where it.char_count() <= 100, "Keep this to 100 characters."

// The id only tells the rows of a list's form apart.
pub data Candidate { key id: Int, name: Name, job: Job = "" }

pub type Candidates = List<Candidate> where it.size >= 1, "Add at least one candidate."

pub data CandidateList {
  key id: Text = "",
  association: Name,
  short_name: ShortName,
  statement: Paragraph = "",
  candidates: Candidates,
}

// All that voters are offered.
pub data Contest { details: Details, lists: List<CandidateList> = [] }
