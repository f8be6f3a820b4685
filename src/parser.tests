import ./campus { mistake }

test "a condition that isn't understood is refused" {
  expect mistake("from students filter id")
    == "expected a comparison, `in` or `is`, but found the end of the file"
  expect mistake("from students filter id = 1 or id = 2").ends_with("but found `or`")
  expect mistake("from students filter id in (email)") == "expected a constant, but found `email`"
}

fn each_gap(words: [Text], stray: Str) -> List<Text> {
  List.filled_by(words.size + 1, at => (words[..at] + ["{stray}"] + words[at..]).join(" "))
}

const every_form: Str = """
  from students as s left join visits on visits . student_id = s . id and minutes in ( 1 , 2 )
  join accounts on accounts . student_id = s . id dropping unmatched
  filter exists courses on credits >= 3 filter s . email is not null and mentor_id is null
  group by s . id as n , tuition with sum ( minutes ) as m , count ( * ) as c ,
  avg ( tuition per visits ) as v
  group all with count ( distinct n ) as d select d as e
  table more ( a , b ? ) key ( a ) row thing relationship more ( a ) -> students ( id )
  """

test "a stray token is refused wherever it is" {
  expect mistake(every_form) == "none"
  words: List<Text> = every_form.words().list().map(word => "{word}")
  for pipeline in each_gap(words, each("stray", "7", "'text'", ")", ",", "=", "@")) {
    expect mistake(pipeline) != "none"
  }
}
