import ./practice { Partner, Purpose }

const local = Partner { name: "Local", is_abroad: false }
const foreign = Partner { name: "Foreign", is_abroad: true }

// The questions whose answer is Yes, for a game that does one thing with one audience's email.
fn yeses(purpose: Purpose, partner: Partner?, audience: Audience) -> List<Question> {
  practice = Practice { kind: :email, purpose, partner }
  flow = Flow { feature: :catalog(:own_code), practice, audiences: [audience] }
  all_questions().filter(question => question.true_answer([flow]))
}

expect all_questions().size == 30

expect yeses(:accounts, none, :vn_teen) == [:collects(:email)]
expect yeses(:advertising, none, :eu_child) == [:collects(:email), :collects_from_children]

expect yeses(:targeting, none, :us_child)
  == [:collects(:email), :collects_from_children, :targets_minors]

expect yeses(:targeting, none, :us_teen) == [:collects(:email), :targets_minors]
expect yeses(:targeting, none, :eu_adult) == [:collects(:email), :targets_europe]
expect yeses(:accounts, local, :vn_adult) == [:collects(:email), :shares(:email)]
expect yeses(:accounts, foreign, :us_adult) == [:collects(:email), :shares(:email)]
expect yeses(:accounts, foreign, :vn_adult) == [:collects(:email), :shares(:email), :leaves_vietnam]

test "evidence names only the audiences that were asked about" {
  practice = Practice { kind: :ad_id, purpose: :targeting, partner: none }
  flows = [
    Flow { feature: :catalog(:sen_personalized), practice, audiences: [:vn_teen, :vn_adult] },
    Flow { feature: :catalog(:own_code), practice, audiences: [:vn_adult] },
  ]
  expect Question.targets_minors.evidence(flows) == [Flow { ..flows[0], audiences: [:vn_teen] }]
}
