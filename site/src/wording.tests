import ./pupils { child_named }

const oak = Class { id: 1, name: "Oak", teacher: "Mr Bell" }
const zoo = Trip { id: 1, title: "The Zoo", date: "3 May", cost: "£4 ", deadline: "Friday" }

// Bold words are shown between stars.
fn merged(wording: Str, first: Str = "Ada") -> List<Text> {
  details = Details { child: child_named(first, "Lee"), class: oak, trip: zoo }
  merge(wording, details).map(paragraph => paragraph.tokens.map(token => shown(token)).join(" "))
}

fn shown(token: Token) -> Text {
  match token {
    :word(text, true) => "*{text}*"
    :word(text, false) => text
    :blank => "BLANK"
    :box => "BOX"
  }
}

expect merged(`{child} of {Class}, { teacher }`) == ["*Ada* *Lee* of *Oak,* *Mr* *Bell*"]
expect merged(`{trip} {date} ({cost}) {return by}`) == ["*The* *Zoo* *3* *May* *(£4)* *Friday*"]
expect merged(`{first name}'s lunch`) == ["*Ada's* lunch"]
expect merged("\n# Big news\n\n#1 fan\n") == ["*Big* *news*", "", "#1 fan"]

expect merged("[ ]Yes [ ] No Signed:________Date ___")
  == ["BOX Yes BOX No Signed: BLANK Date BLANK"]

expect merged(`{first name}`, first: `___ [ ] {cost}`) == [`*___* *[* *]* *{cost}*`]
expect merged(`{chlid} and {date`) == [`{chlid} and {date`]
expect unknown_fields(`{chlid} {cost} {date`) == [`{chlid}`, `{date`]
expect fields_in(`{cost} {child} {cost}`) == [:child, :cost]
