// Each field has two good values, which give different searches.
table Field                  | is_file: Bool | usual: Str       | other: Str {
  sequences                  | true          | ">a\nLVNELTEFAK" | ">b\nGGK"
  masses                     | true          | "500"            | "1162.62"
  missed_cleavages           | false         | "0"              | "1"
  tolerance_ppm              | false         | "10"             | "20"
  ion                        | false         | "neutral"        | "MH+"
  fixed_modifications        | false         | "C+1"            | "C+2"
  variable_modifications     | false         | "M+1"            | "M+2"
  max_variable_modifications | false         | "1"              | "3"
  unknown                    | false         | "1"              | "2"
}

// So a new field can't be left out of the next test.
expect (file_fields + setting_fields).all(name => Field.from_name(name) is not none)

type Value = empty | usual | other
data Sent { field: Field, is_file: Bool, value: Value }

fn Sent.part(self) -> multipart.Part {
  text = match @value {
    :empty => ""
    :usual => @field.usual
    :other => @field.other
  }

  if @is_file { :file(@field.name, "a.txt", "text/plain", text) } else { :field(@field.name, text) }
}

// Returns what would be searched, or none if the upload is refused.
fn search_for(sent: [Sent]) -> (List<u8>, List<u8>, search.Settings)? {
  encoded = multipart.encode(sent.map(it => it.part()))
  body = multipart.read_with_files(encoded.content_type, encoded.body)
  upload = read(body) catch error.Error { status: 400, .. } { return none }
  (copy upload.sequences, copy upload.masses, upload.settings)
}

type FewFields = List<Sent> where it.size <= 2

test "an upload is refused, or else each of its fields makes a difference to the search" (
  before: FewFields,
  after: FewFields,
) {
  required = [Field.sequences, :masses, :missed_cleavages, :tolerance_ppm].map(field => Sent {
    field,
    is_file: field.is_file,
    value: :usual,
  })

  expect search_for(required) is not none

  sent = before + required + after
  accepted = search_for(sent) else return
  for at in 0..sent.size {
    var changed = copy sent
    changed[at].value = if sent[at].value is :other { :usual } else { :other }
    expect search_for(changed) is some(different) and different != accepted
  }
}
