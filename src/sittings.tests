// Whole sittings from the owner's tickets, word for word.
import exec { Script }
import server/scenarios { run_command, write_file }
import ./machine { command, journaled, with_desk }

with scenarios

const plain_bill =
  "2. Answer within thirty days, and publish the answer.\n3. This Act expires in 2030.\n"

const plain_rules = `{"list_size":3,"order":["passage",{"sponsor":["Government"]},"position"]}`
const late_rules = `{"list_size":3,"order":["passage",{"sponsor":["Government"]},"position"],"may_file_late":["Government","Rapporteur"]}`

// What a new sitting on the plain bill begins with.
const opening: List<Text> = [
  `{"type":"bill","passages":[{"number":2,"stage":"open","version":0,"text":"Answer within thirty days, and publish the answer."},{"number":3,"stage":"open","version":0,"text":"This Act expires in 2030."}]}`,
  `{"type":"list","being_checked":0,"waiting_for":[],"votes":[]}`,
]

// The checker always crashes, so clerks give the verdicts.
fn with_sitting(bill: Str = plain_bill, rules: Str = plain_rules, scene: fn()) {
  with_desk(bill, rules, () => {
    Exec.register("checker", Script { code: 1 })
    scene()
  })
}

// Returns the exit code and the reports.
fn sit(command_line: Str, events: [Str]) -> (Int, List<Text>) {
  result = run_command(command_line, input: events.join("\n") + "\n")
  (result.exit_code, result.stdout.lines().map(line => "{line}"))
}

// The bill and its words

test "a bill's lines end in carriage returns" {
  with_sitting(bill: "1. One.\r2. Two.\r\n3. Three.\r", () => {
    (exit_code, reports) = sit(command, [`{"type":"cutoff","passage":2}`])

    expect exit_code == 0
    expect reports == [
      `{"type":"bill","passages":[{"number":1,"stage":"open","version":0,"text":"One."},{"number":2,"stage":"open","version":0,"text":"Two."},{"number":3,"stage":"open","version":0,"text":"Three."}]}`,
      `{"type":"list","being_checked":0,"waiting_for":[],"votes":[]}`,
      `{"type":"bill","passages":[{"number":1,"stage":"open","version":0,"text":"One."},{"number":2,"stage":"closed","version":0,"text":"Two."},{"number":3,"stage":"open","version":0,"text":"Three."}]}`,
    ]
  })
}

test "a bill that repeats a passage's number stops the desk from starting" {
  with_sitting(bill: "1. One.\n\n01. Two.\n", () => {
    result = run_command(command)
    expect result.exit_code == 2 and result.stdout == "" and result.stderr.contains("repeats")
  })
}

test "words in brackets are quoted, grouped and issued" {
  bill =
    "1. A “public body” replies in time (thirty days), under section 3(a) [as of 31\u{a0}May].\n"
  with_sitting(bill: bill, () => {
    (exit_code, reports) = sit(command, [
      `{"type":"amendment","id":"A","sponsor":"Rossi","passage":1,"strike":"thirty","insert":"ten"}`,
      `{"type":"amendment","id":"B","sponsor":"Conti","passage":1,"strike":"(thirty","insert":"( ten"}`,
      `{"type":"amendment","id":"C","sponsor":"Greco","passage":1,"strike":"public","insert":"state"}`,
      `{"type":"amendment","id":"D","sponsor":"Bruno","passage":1,"strike":"31 May","insert":"1 June"}`,
      `{"type":"check","amendment":"A","result":"passed"}`,
      `{"type":"check","amendment":"B","result":"passed"}`,
      `{"type":"check","amendment":"C","result":"passed"}`,
      `{"type":"check","amendment":"D","result":"passed"}`,
      `{"type":"vote","amendment":"C","result":"adopted"}`,
      `{"type":"check","amendment":"A","result":"passed","version":1}`,
      `{"type":"check","amendment":"B","result":"passed","version":1}`,
      `{"type":"check","amendment":"D","result":"passed","version":1}`,
    ])

    expect exit_code == 0
    expect reports == [
      `{"type":"bill","passages":[{"number":1,"stage":"open","version":0,"text":"A “public body” replies in time (thirty days), under section 3(a) [as of 31 May]."}]}`,
      `{"type":"list","being_checked":0,"waiting_for":[],"votes":[]}`,
      `{"type":"notice","sponsor":"Rossi","amendment":"A","status":"received"}`,
      `{"type":"notice","sponsor":"Conti","amendment":"B","status":"received"}`,
      `{"type":"notice","sponsor":"Greco","amendment":"C","status":"received"}`,
      `{"type":"notice","sponsor":"Bruno","amendment":"D","status":"received"}`,
      `{"type":"notice","sponsor":"Rossi","amendment":"A","status":"passed_check"}`,
      `{"type":"notice","sponsor":"Conti","amendment":"B","status":"passed_check"}`,
      `{"type":"notice","sponsor":"Greco","amendment":"C","status":"passed_check"}`,
      `{"type":"notice","sponsor":"Bruno","amendment":"D","status":"passed_check"}`,
      `{"type":"notice","sponsor":"Greco","amendment":"C","status":"adopted","vote_on":"C"}`,
      `{"type":"notice","sponsor":"Rossi","amendment":"A","status":"passed_check"}`,
      `{"type":"notice","sponsor":"Conti","amendment":"B","status":"passed_check"}`,
      `{"type":"notice","sponsor":"Bruno","amendment":"D","status":"passed_check"}`,
      `{"type":"bill","passages":[{"number":1,"stage":"open","version":1,"text":"A “state body” replies in time (thirty days), under section 3(a) [as of 31 May]."}]}`,
      `{"type":"list","being_checked":0,"waiting_for":[],"votes":[{"amendment":"A","sponsor":"Rossi","identical":["B"],"passage":1,"strike":"thirty","insert":"ten","proposed":"A “state body” replies in time (ten days), under section 3(a) [as of 31 May].","rivals":0},{"amendment":"D","sponsor":"Bruno","identical":[],"passage":1,"strike":"31 May","insert":"1 June","proposed":"A “state body” replies in time (thirty days), under section 3(a) [as of 1 June].","rivals":0}]}`,
      `{"type":"notice","sponsor":"Rossi","amendment":"A","status":"undecided"}`,
      `{"type":"notice","sponsor":"Conti","amendment":"B","status":"undecided"}`,
      `{"type":"notice","sponsor":"Bruno","amendment":"D","status":"undecided"}`,
    ]
  })
}

test "straight quotes and hyphens stay in their words, and a repeated word needs a neighbor" {
  bill = "10. Say \"thirty days\" or thirty-one days.\n4. Wait a very very long time.\n"
  with_sitting(bill: bill, () => {
    (exit_code, reports) = sit(command, [
      `{"type":"amendment","id":"A","sponsor":"Rossi","passage":10,"strike":"thirty","insert":"ten"}`,
      `{"type":"amendment","id":"B","sponsor":"Rossi","passage":10,"strike":"\"thirty","insert":"\"ten"}`,
      `{"type":"amendment","id":"C","sponsor":"Conti","passage":4,"strike":"very"}`,
      `{"type":"amendment","id":"D","sponsor":"Conti","passage":4,"strike":"very","before":"long"}`,
      `{"type":"amendment","id":"E","sponsor":"Greco","passage":4,"strike":"very","after":"a"}`,
      `{"type":"check","amendment":"B","result":"passed"}`,
      `{"type":"check","amendment":"D","result":"passed"}`,
      `{"type":"check","amendment":"E","result":"passed"}`,
      `{"type":"cutoff","passage":4}`,
    ])

    expect exit_code == 0
    expect reports == [
      `{"type":"bill","passages":[{"number":10,"stage":"open","version":0,"text":"Say \"thirty days\" or thirty-one days."},{"number":4,"stage":"open","version":0,"text":"Wait a very very long time."}]}`,
      `{"type":"list","being_checked":0,"waiting_for":[],"votes":[]}`,
      `{"type":"notice","sponsor":"Rossi","amendment":"A","status":"refused","reason":"the quoted words aren't in the passage as it stands"}`,
      `{"type":"notice","sponsor":"Rossi","amendment":"B","status":"received"}`,
      `{"type":"notice","sponsor":"Conti","amendment":"C","status":"refused","reason":"the quoted words are in the passage more than once"}`,
      `{"type":"notice","sponsor":"Conti","amendment":"D","status":"received"}`,
      `{"type":"notice","sponsor":"Greco","amendment":"E","status":"received"}`,
      `{"type":"notice","sponsor":"Rossi","amendment":"B","status":"passed_check"}`,
      `{"type":"notice","sponsor":"Conti","amendment":"D","status":"passed_check"}`,
      `{"type":"notice","sponsor":"Greco","amendment":"E","status":"passed_check"}`,
      `{"type":"bill","passages":[{"number":10,"stage":"open","version":0,"text":"Say \"thirty days\" or thirty-one days."},{"number":4,"stage":"closing","version":0,"text":"Wait a very very long time."}]}`,
      `{"type":"list","being_checked":0,"waiting_for":[],"votes":[{"amendment":"E","sponsor":"Greco","identical":["D"],"passage":4,"strike":"very","insert":"","proposed":"Wait a very long time.","rivals":0},{"amendment":"B","sponsor":"Rossi","identical":[],"passage":10,"strike":"\"thirty","insert":"\"ten","proposed":"Say \"ten days\" or thirty-one days.","rivals":0}]}`,
      `{"type":"notice","sponsor":"Rossi","amendment":"B","status":"undecided"}`,
      `{"type":"notice","sponsor":"Conti","amendment":"D","status":"undecided"}`,
      `{"type":"notice","sponsor":"Greco","amendment":"E","status":"undecided"}`,
    ]
  })
}

test "a passage that has been wholly struck takes no filing, and can be kept whole" {
  with_sitting(() => {
    (exit_code, reports) = sit(command, [
      `{"type":"amendment","id":"A","sponsor":"Rossi","passage":3,"strike":"This Act expires in 2030."}`,
      `{"type":"amendment","id":"B","sponsor":"Conti","passage":3,"strike":"2030","insert":"2035"}`,
      `{"type":"check","amendment":"A","result":"passed"}`,
      `{"type":"vote","amendment":"A","result":"adopted"}`,
      `{"type":"amendment","id":"C","sponsor":"Greco","passage":3,"insert":"This Act is permanent."}`,
      `{"type":"amendment","id":"D","sponsor":"Greco","passage":3,"insert":"never","before":"expires"}`,
      `{"type":"keep","passage":3,"whole":true}`,
    ])

    expect exit_code == 0
    expect reports
      == opening + [
        `{"type":"notice","sponsor":"Rossi","amendment":"A","status":"received"}`,
        `{"type":"notice","sponsor":"Conti","amendment":"B","status":"received"}`,
        `{"type":"notice","sponsor":"Rossi","amendment":"A","status":"passed_check"}`,
        `{"type":"notice","sponsor":"Rossi","amendment":"A","status":"adopted","vote_on":"A"}`,
        `{"type":"notice","sponsor":"Conti","amendment":"B","status":"fell","vote_on":"A"}`,
        `{"type":"notice","sponsor":"Greco","amendment":"C","status":"refused","reason":"it quotes no words to say where it goes"}`,
        `{"type":"notice","sponsor":"Greco","amendment":"D","status":"refused","reason":"the quoted words aren't in the passage as it stands"}`,
        `{"type":"bill","passages":[{"number":2,"stage":"open","version":0,"text":"Answer within thirty days, and publish the answer."},{"number":3,"stage":"closed","version":1,"text":""}]}`,
      ]
  })
}

// Refusals and bad lines

test "a filing that can't be placed is refused, and any other event that doesn't fit is a bad line" {
  with_sitting(() => {
    (exit_code, reports) = sit(command, [
      `{"type":"amendment","id":"A","sponsor":"Rossi","passage":9,"strike":"thirty"}`,
      `{"type":"cutoff","passage":9}`,
      `{"type":"amendment","id":"B","sponsor":"Conti","passage":2,"insert":"soon"}`,
      `{"type":"check","amendment":"Z","result":"passed"}`,
      `{"type":"vote","amendment":"Z","result":"adopted"}`,
      `{"type":"check","amendment":"A","result":"passed"}`,
      `{"type":"keep","passage":2}`,
      `{"type":"keep","passage":2,"words":" ","after":"within"}`,
      `{"type":"cutoff","passage":3}`,
    ])

    expect exit_code == 1
    expect reports
      == opening + [
        `{"type":"notice","sponsor":"Rossi","amendment":"A","status":"refused","reason":"the bill has no such passage"}`,
        `{"type":"bad_line","line":2,"reason":"the bill has no such passage"}`,
        `{"type":"notice","sponsor":"Conti","amendment":"B","status":"refused","reason":"it quotes no words to say where it goes"}`,
        `{"type":"bad_line","line":4,"reason":"no amendment with that id has been filed"}`,
        `{"type":"bad_line","line":5,"reason":"no amendment with that id has been filed"}`,
        `{"type":"bad_line","line":6,"reason":"that amendment is no longer pending"}`,
        `{"type":"bad_line","line":7,"reason":"a keep needs either \"words\", or \"whole\":true with no quotation"}`,
        `{"type":"bad_line","line":8,"reason":"a keep needs either \"words\", or \"whole\":true with no quotation"}`,
        `{"type":"bill","passages":[{"number":2,"stage":"open","version":0,"text":"Answer within thirty days, and publish the answer."},{"number":3,"stage":"closed","version":0,"text":"This Act expires in 2030."}]}`,
      ]
  })
}

test "filings are held to their versions, and a journal carries on the undecided" {
  with_sitting(() => {
    (exit_code, reports) = sit(journaled, [
      `{"type":"amendment","id":"A","sponsor":"Rossi","passage":2,"version":0,"strike":"thirty days","insert":"ten days, or thirty weeks"}`,
      `{"type":"check","amendment":"A","result":"passed"}`,
      `{"type":"vote","amendment":"A","result":"adopted"}`,
      `{"type":"amendment","id":"B","sponsor":"Conti","passage":2,"version":0,"strike":"thirty","insert":"sixty"}`,
      `{"type":"amendment","id":"C","sponsor":"Conti","passage":2,"version":1,"strike":"ten","insert":"sixty"}`,
      `{"type":"amendment","id":"D","sponsor":"Bruno","passage":3,"version":1,"strike":"2040","insert":"2035"}`,
      `{"type":"amendment","id":"X","sponsor":"Bruno","passage":3,"strike":"2030","insert":"2035"}`,
      `{"type":"check","amendment":"C","result":"passed"}`,
      `{"type":"check","amendment":"X","result":"passed"}`,
    ])

    expect exit_code == 0
    expect reports
      == opening + [
        `{"type":"notice","sponsor":"Rossi","amendment":"A","status":"received"}`,
        `{"type":"notice","sponsor":"Rossi","amendment":"A","status":"passed_check"}`,
        `{"type":"notice","sponsor":"Rossi","amendment":"A","status":"adopted","vote_on":"A"}`,
        `{"type":"notice","sponsor":"Conti","amendment":"B","status":"refused","reason":"the passage is at version 1"}`,
        `{"type":"notice","sponsor":"Conti","amendment":"C","status":"received"}`,
        `{"type":"notice","sponsor":"Bruno","amendment":"D","status":"refused","reason":"the passage is at version 0"}`,
        `{"type":"notice","sponsor":"Bruno","amendment":"X","status":"received"}`,
        `{"type":"notice","sponsor":"Conti","amendment":"C","status":"passed_check"}`,
        `{"type":"notice","sponsor":"Bruno","amendment":"X","status":"passed_check"}`,
        `{"type":"bill","passages":[{"number":2,"stage":"open","version":1,"text":"Answer within ten days, or thirty weeks, and publish the answer."},{"number":3,"stage":"open","version":0,"text":"This Act expires in 2030."}]}`,
        `{"type":"list","being_checked":0,"waiting_for":[],"votes":[{"amendment":"C","sponsor":"Conti","identical":[],"passage":2,"strike":"ten","insert":"sixty","proposed":"Answer within sixty days, or thirty weeks, and publish the answer.","rivals":0},{"amendment":"X","sponsor":"Bruno","identical":[],"passage":3,"strike":"2030","insert":"2035","proposed":"This Act expires in 2035.","rivals":0}]}`,
        `{"type":"notice","sponsor":"Conti","amendment":"C","status":"undecided"}`,
        `{"type":"notice","sponsor":"Bruno","amendment":"X","status":"undecided"}`,
      ]

    (next_exit_code, next_reports) = sit(journaled, [
      `{"type":"vote","amendment":"C","result":"adopted"}`,
      `{"type":"amendment","id":"E","sponsor":"Greco","passage":2,"version":1,"strike":"publish","insert":"file"}`,
    ])

    expect next_exit_code == 0
    expect next_reports == [
      `{"type":"bill","passages":[{"number":2,"stage":"open","version":1,"text":"Answer within ten days, or thirty weeks, and publish the answer."},{"number":3,"stage":"open","version":0,"text":"This Act expires in 2030."}]}`,
      `{"type":"list","being_checked":0,"waiting_for":[],"votes":[{"amendment":"C","sponsor":"Conti","identical":[],"passage":2,"strike":"ten","insert":"sixty","proposed":"Answer within sixty days, or thirty weeks, and publish the answer.","rivals":0},{"amendment":"X","sponsor":"Bruno","identical":[],"passage":3,"strike":"2030","insert":"2035","proposed":"This Act expires in 2035.","rivals":0}]}`,
      `{"type":"notice","sponsor":"Conti","amendment":"C","status":"adopted","vote_on":"C"}`,
      `{"type":"notice","sponsor":"Greco","amendment":"E","status":"refused","reason":"the passage is at version 2"}`,
      `{"type":"bill","passages":[{"number":2,"stage":"open","version":2,"text":"Answer within sixty days, or thirty weeks, and publish the answer."},{"number":3,"stage":"open","version":0,"text":"This Act expires in 2030."}]}`,
      `{"type":"list","being_checked":0,"waiting_for":[],"votes":[{"amendment":"X","sponsor":"Bruno","identical":[],"passage":3,"strike":"2030","insert":"2035","proposed":"This Act expires in 2035.","rivals":0}]}`,
      `{"type":"notice","sponsor":"Bruno","amendment":"X","status":"undecided"}`,
    ]
  })
}

test "a filing under another sponsor's id is refused to its own sponsor, in a later run too" {
  with_sitting(() => {
    (exit_code, reports) = sit(journaled, [
      `{"type":"amendment","id":"A","sponsor":"Rossi","passage":2,"strike":"thirty","insert":"ten"}`,
      `{"type":"amendment","id":"A","sponsor":"Conti","passage":2,"strike":"publish","insert":"file"}`,
      `{"type":"check","amendment":"A","result":"passed"}`,
      `{"type":"amendment","id":"B","sponsor":"Bruno","passage":2,"strike":"forty","insert":"ten"}`,
      `{"type":"amendment","id":"B","sponsor":"Greco","passage":3,"strike":"2030","insert":"2035"}`,
      `{"type":"cutoff","passage":3}`,
    ])

    expect exit_code == 0
    expect reports
      == opening + [
        `{"type":"notice","sponsor":"Rossi","amendment":"A","status":"received"}`,
        `{"type":"notice","sponsor":"Conti","amendment":"A","status":"refused","reason":"another sponsor has used that id"}`,
        `{"type":"notice","sponsor":"Rossi","amendment":"A","status":"passed_check"}`,
        `{"type":"notice","sponsor":"Bruno","amendment":"B","status":"refused","reason":"the quoted words aren't in the passage as it stands"}`,
        `{"type":"notice","sponsor":"Greco","amendment":"B","status":"refused","reason":"another sponsor has used that id"}`,
        `{"type":"bill","passages":[{"number":2,"stage":"open","version":0,"text":"Answer within thirty days, and publish the answer."},{"number":3,"stage":"closed","version":0,"text":"This Act expires in 2030."}]}`,
        `{"type":"list","being_checked":0,"waiting_for":[],"votes":[{"amendment":"A","sponsor":"Rossi","identical":[],"passage":2,"strike":"thirty","insert":"ten","proposed":"Answer within ten days, and publish the answer.","rivals":0}]}`,
        `{"type":"notice","sponsor":"Rossi","amendment":"A","status":"undecided"}`,
      ]

    (next_exit_code, next_reports) = sit(journaled, [
      `{"type":"amendment","id":"A","sponsor":"Rossi","passage":2,"strike":"thirty","insert":"ten"}`,
      `{"type":"amendment","id":"A","sponsor":"Conti","passage":2,"strike":"publish","insert":"file"}`,
      `{"type":"amendment","id":"B","sponsor":"Bruno","passage":2,"strike":"days","insert":"weeks"}`,
      `{"type":"vote","amendment":"A","result":"adopted"}`,
      `{"type":"amendment","id":"A","sponsor":"Neri","passage":9,"strike":"ten","insert":"six"}`,
    ])

    expect next_exit_code == 1
    expect next_reports == [
      `{"type":"bill","passages":[{"number":2,"stage":"open","version":0,"text":"Answer within thirty days, and publish the answer."},{"number":3,"stage":"closed","version":0,"text":"This Act expires in 2030."}]}`,
      `{"type":"list","being_checked":0,"waiting_for":[],"votes":[{"amendment":"A","sponsor":"Rossi","identical":[],"passage":2,"strike":"thirty","insert":"ten","proposed":"Answer within ten days, and publish the answer.","rivals":0}]}`,
      `{"type":"bad_line","line":1,"reason":"an amendment with that id has been filed already"}`,
      `{"type":"notice","sponsor":"Conti","amendment":"A","status":"refused","reason":"another sponsor has used that id"}`,
      `{"type":"bad_line","line":3,"reason":"an amendment with that id has been filed already"}`,
      `{"type":"notice","sponsor":"Rossi","amendment":"A","status":"adopted","vote_on":"A"}`,
      `{"type":"notice","sponsor":"Neri","amendment":"A","status":"refused","reason":"another sponsor has used that id"}`,
      `{"type":"bill","passages":[{"number":2,"stage":"open","version":1,"text":"Answer within ten days, and publish the answer."},{"number":3,"stage":"closed","version":0,"text":"This Act expires in 2030."}]}`,
      `{"type":"list","being_checked":0,"waiting_for":[],"votes":[]}`,
    ]
  })
}

test "a bad keep, or a verdict on another version, is a bad line" {
  with_sitting(() => {
    (exit_code, reports) = sit(command, [
      `{"type":"amendment","id":"A","sponsor":"Rossi","passage":2,"strike":"thirty","insert":"ten"}`,
      `{"type":"amendment","id":"B","sponsor":"Conti","passage":2,"strike":"publish","insert":"file"}`,
      `{"type":"check","amendment":"A","result":"passed","version":0}`,
      `{"type":"vote","amendment":"A","result":"adopted"}`,
      `{"type":"cutoff","passage":3}`,
      `{"type":"keep","passage":4,"words":"Act"}`,
      `{"type":"keep","passage":3,"words":"Bill","version":1}`,
      `{"type":"keep","passage":2,"words":"thirty","version":0}`,
      `{"type":"keep","passage":2,"words":"thirty"}`,
      `{"type":"check","amendment":"B","result":"failed","version":0}`,
      `{"type":"check","amendment":"B","result":"passed","version":1}`,
    ])

    expect exit_code == 1
    expect reports
      == opening + [
        `{"type":"notice","sponsor":"Rossi","amendment":"A","status":"received"}`,
        `{"type":"notice","sponsor":"Conti","amendment":"B","status":"received"}`,
        `{"type":"notice","sponsor":"Rossi","amendment":"A","status":"passed_check"}`,
        `{"type":"notice","sponsor":"Rossi","amendment":"A","status":"adopted","vote_on":"A"}`,
        `{"type":"bad_line","line":6,"reason":"the bill has no such passage"}`,
        `{"type":"bad_line","line":7,"reason":"the passage is closed"}`,
        `{"type":"bad_line","line":8,"reason":"the passage is at version 1"}`,
        `{"type":"bad_line","line":9,"reason":"the quoted words aren't in the passage as it stands"}`,
        `{"type":"bad_line","line":10,"reason":"the passage is at version 1"}`,
        `{"type":"notice","sponsor":"Conti","amendment":"B","status":"passed_check"}`,
        `{"type":"bill","passages":[{"number":2,"stage":"open","version":1,"text":"Answer within ten days, and publish the answer."},{"number":3,"stage":"closed","version":0,"text":"This Act expires in 2030."}]}`,
        `{"type":"list","being_checked":0,"waiting_for":[],"votes":[{"amendment":"B","sponsor":"Conti","identical":[],"passage":2,"strike":"publish","insert":"file","proposed":"Answer within ten days, and file the answer.","rivals":0}]}`,
        `{"type":"notice","sponsor":"Conti","amendment":"B","status":"undecided"}`,
      ]
  })
}

// Verdicts after an adoption

test "an adoption sends back the other amendments to its passage, and no others" {
  with_sitting(() => {
    (exit_code, reports) = sit(command, [
      `{"type":"amendment","id":"A","sponsor":"Rossi","passage":2,"insert":"working","before":"days"}`,
      `{"type":"amendment","id":"B","sponsor":"Conti","passage":2,"strike":"thirty","insert":"ten working"}`,
      `{"type":"amendment","id":"X","sponsor":"Bruno","passage":3,"strike":"2030","insert":"2035"}`,
      `{"type":"check","amendment":"A","result":"passed"}`,
      `{"type":"check","amendment":"B","result":"passed"}`,
      `{"type":"check","amendment":"X","result":"passed"}`,
      `{"type":"vote","amendment":"B","result":"adopted"}`,
    ])

    expect exit_code == 1
    expect reports
      == opening + [
        `{"type":"notice","sponsor":"Rossi","amendment":"A","status":"received"}`,
        `{"type":"notice","sponsor":"Conti","amendment":"B","status":"received"}`,
        `{"type":"notice","sponsor":"Bruno","amendment":"X","status":"received"}`,
        `{"type":"notice","sponsor":"Rossi","amendment":"A","status":"passed_check"}`,
        `{"type":"notice","sponsor":"Conti","amendment":"B","status":"passed_check"}`,
        `{"type":"notice","sponsor":"Bruno","amendment":"X","status":"passed_check"}`,
        `{"type":"notice","sponsor":"Conti","amendment":"B","status":"adopted","vote_on":"B"}`,
        `{"type":"bill","passages":[{"number":2,"stage":"open","version":1,"text":"Answer within ten working days, and publish the answer."},{"number":3,"stage":"open","version":0,"text":"This Act expires in 2030."}]}`,
        `{"type":"list","being_checked":1,"waiting_for":[{"amendment":"A","passage":2}],"votes":[{"amendment":"X","sponsor":"Bruno","identical":[],"passage":3,"strike":"2030","insert":"2035","proposed":"This Act expires in 2035.","rivals":0}]}`,
        `{"type":"notice","sponsor":"Rossi","amendment":"A","status":"check_delayed"}`,
        `{"type":"notice","sponsor":"Rossi","amendment":"A","status":"undecided"}`,
        `{"type":"notice","sponsor":"Bruno","amendment":"X","status":"undecided"}`,
      ]
  })
}

test "a clerk gives the new verdicts, and can't overrule one on the current text" {
  with_sitting(() => {
    (exit_code, reports) = sit(command, [
      `{"type":"amendment","id":"A","sponsor":"Rossi","passage":2,"insert":"working","before":"days"}`,
      `{"type":"amendment","id":"B","sponsor":"Conti","passage":2,"strike":"thirty","insert":"ten working"}`,
      `{"type":"amendment","id":"P","sponsor":"Greco","passage":2,"strike":"publish","insert":"file"}`,
      `{"type":"amendment","id":"Q","sponsor":"Bruno","passage":2,"strike":"Answer","insert":"Reply"}`,
      `{"type":"check","amendment":"A","result":"passed"}`,
      `{"type":"check","amendment":"B","result":"passed"}`,
      `{"type":"check","amendment":"P","result":"passed"}`,
      `{"type":"check","amendment":"Q","result":"passed"}`,
      `{"type":"vote","amendment":"B","result":"adopted"}`,
      `{"type":"check","amendment":"A","result":"failed","reason":"a word would be doubled","version":1}`,
      `{"type":"check","amendment":"P","result":"passed","version":1}`,
      `{"type":"check","amendment":"Q","result":"passed","version":1}`,
      `{"type":"vote","amendment":"Q","result":"rejected"}`,
      `{"type":"check","amendment":"P","result":"failed","version":1}`,
    ])

    expect exit_code == 1
    expect reports
      == opening + [
        `{"type":"notice","sponsor":"Rossi","amendment":"A","status":"received"}`,
        `{"type":"notice","sponsor":"Conti","amendment":"B","status":"received"}`,
        `{"type":"notice","sponsor":"Greco","amendment":"P","status":"received"}`,
        `{"type":"notice","sponsor":"Bruno","amendment":"Q","status":"received"}`,
        `{"type":"notice","sponsor":"Rossi","amendment":"A","status":"passed_check"}`,
        `{"type":"notice","sponsor":"Conti","amendment":"B","status":"passed_check"}`,
        `{"type":"notice","sponsor":"Greco","amendment":"P","status":"passed_check"}`,
        `{"type":"notice","sponsor":"Bruno","amendment":"Q","status":"passed_check"}`,
        `{"type":"notice","sponsor":"Conti","amendment":"B","status":"adopted","vote_on":"B"}`,
        `{"type":"notice","sponsor":"Rossi","amendment":"A","status":"failed_check","reason":"a word would be doubled"}`,
        `{"type":"notice","sponsor":"Greco","amendment":"P","status":"passed_check"}`,
        `{"type":"notice","sponsor":"Bruno","amendment":"Q","status":"passed_check"}`,
        `{"type":"notice","sponsor":"Bruno","amendment":"Q","status":"rejected","vote_on":"Q"}`,
        `{"type":"bad_line","line":14,"reason":"that amendment has passed its check already"}`,
        `{"type":"bill","passages":[{"number":2,"stage":"open","version":1,"text":"Answer within ten working days, and publish the answer."},{"number":3,"stage":"open","version":0,"text":"This Act expires in 2030."}]}`,
        `{"type":"list","being_checked":0,"waiting_for":[],"votes":[{"amendment":"P","sponsor":"Greco","identical":[],"passage":2,"strike":"publish","insert":"file","proposed":"Answer within ten working days, and file the answer.","rivals":0}]}`,
        `{"type":"notice","sponsor":"Greco","amendment":"P","status":"undecided"}`,
      ]
  })
}

test "a vote counts on an amendment that's been sent back, if it has ever passed" {
  with_sitting(() => {
    (exit_code, reports) = sit(command, [
      `{"type":"amendment","id":"B","sponsor":"Conti","passage":2,"strike":"thirty","insert":"ten working"}`,
      `{"type":"amendment","id":"P","sponsor":"Greco","passage":2,"strike":"publish","insert":"file"}`,
      `{"type":"amendment","id":"A","sponsor":"Rossi","passage":2,"insert":"working","before":"days"}`,
      `{"type":"check","amendment":"B","result":"passed"}`,
      `{"type":"check","amendment":"P","result":"passed"}`,
      `{"type":"cutoff","passage":2}`,
      `{"type":"vote","amendment":"B","result":"adopted"}`,
      `{"type":"vote","amendment":"P","result":"adopted"}`,
      `{"type":"vote","amendment":"A","result":"adopted"}`,
      `{"type":"check","amendment":"A","result":"failed","version":2}`,
    ])

    expect exit_code == 1
    expect reports
      == opening + [
        `{"type":"notice","sponsor":"Conti","amendment":"B","status":"received"}`,
        `{"type":"notice","sponsor":"Greco","amendment":"P","status":"received"}`,
        `{"type":"notice","sponsor":"Rossi","amendment":"A","status":"received"}`,
        `{"type":"notice","sponsor":"Conti","amendment":"B","status":"passed_check"}`,
        `{"type":"notice","sponsor":"Greco","amendment":"P","status":"passed_check"}`,
        `{"type":"notice","sponsor":"Conti","amendment":"B","status":"adopted","vote_on":"B"}`,
        `{"type":"notice","sponsor":"Greco","amendment":"P","status":"adopted","vote_on":"P"}`,
        `{"type":"bad_line","line":9,"reason":"that amendment hasn't passed its check"}`,
        `{"type":"notice","sponsor":"Rossi","amendment":"A","status":"failed_check"}`,
        `{"type":"bill","passages":[{"number":2,"stage":"closed","version":2,"text":"Answer within ten working days, and file the answer."},{"number":3,"stage":"open","version":0,"text":"This Act expires in 2030."}]}`,
      ]
  })
}

test "a resent verdict doesn't pass the text that an adoption has left" {
  with_sitting(() => {
    (exit_code, reports) = sit(command, [
      `{"type":"amendment","id":"A","sponsor":"Rossi","passage":2,"after":"thirty","insert":"working"}`,
      `{"type":"amendment","id":"B","sponsor":"Conti","passage":2,"strike":"days","insert":"working hours"}`,
      `{"type":"check","amendment":"A","result":"passed"}`,
      `{"type":"check","amendment":"B","result":"passed"}`,
      `{"type":"vote","amendment":"A","result":"adopted"}`,
      `{"type":"amendment","id":"A","sponsor":"Rossi","passage":2,"after":"thirty","insert":"working"}`,
      `{"type":"amendment","id":"B","sponsor":"Conti","passage":2,"strike":"days","insert":"working hours"}`,
      `{"type":"check","amendment":"A","result":"passed"}`,
      `{"type":"check","amendment":"B","result":"passed"}`,
      `{"type":"vote","amendment":"A","result":"adopted"}`,
    ])

    expect exit_code == 1
    expect reports
      == opening + [
        `{"type":"notice","sponsor":"Rossi","amendment":"A","status":"received"}`,
        `{"type":"notice","sponsor":"Conti","amendment":"B","status":"received"}`,
        `{"type":"notice","sponsor":"Rossi","amendment":"A","status":"passed_check"}`,
        `{"type":"notice","sponsor":"Conti","amendment":"B","status":"passed_check"}`,
        `{"type":"notice","sponsor":"Rossi","amendment":"A","status":"adopted","vote_on":"A"}`,
        `{"type":"bad_line","line":6,"reason":"an amendment with that id has been filed already"}`,
        `{"type":"bad_line","line":7,"reason":"an amendment with that id has been filed already"}`,
        `{"type":"bad_line","line":8,"reason":"that amendment is no longer pending"}`,
        `{"type":"bad_line","line":9,"reason":"the passage is at version 1"}`,
        `{"type":"bad_line","line":10,"reason":"that amendment is no longer pending"}`,
        `{"type":"bill","passages":[{"number":2,"stage":"open","version":1,"text":"Answer within thirty working days, and publish the answer."},{"number":3,"stage":"open","version":0,"text":"This Act expires in 2030."}]}`,
        `{"type":"list","being_checked":1,"waiting_for":[{"amendment":"B","passage":2}],"votes":[]}`,
        `{"type":"notice","sponsor":"Conti","amendment":"B","status":"check_delayed"}`,
        `{"type":"notice","sponsor":"Conti","amendment":"B","status":"undecided"}`,
      ]
  })
}

test "a verdict with no version is about the version at which its amendment was filed" {
  with_sitting(() => {
    (exit_code, reports) = sit(command, [
      `{"type":"amendment","id":"A","sponsor":"Rossi","passage":2,"strike":"thirty","insert":"ten"}`,
      `{"type":"amendment","id":"C","sponsor":"Conti","passage":2,"strike":"publish","insert":"file"}`,
      `{"type":"amendment","id":"D","sponsor":"Bruno","passage":3,"strike":"2030","insert":"2035"}`,
      `{"type":"check","amendment":"A","result":"passed"}`,
      `{"type":"vote","amendment":"A","result":"adopted"}`,
      `{"type":"check","amendment":"C","result":"failed"}`,
      `{"type":"check","amendment":"C","result":"passed"}`,
      `{"type":"check","amendment":"C","result":"passed","version":1}`,
      `{"type":"check","amendment":"C","result":"passed"}`,
      `{"type":"check","amendment":"D","result":"passed"}`,
      `{"type":"amendment","id":"E","sponsor":"Greco","passage":2,"strike":"days","insert":"weeks"}`,
      `{"type":"check","amendment":"E","result":"passed"}`,
      `{"type":"check","amendment":"E","result":"passed"}`,
    ])

    expect exit_code == 1
    expect reports
      == opening + [
        `{"type":"notice","sponsor":"Rossi","amendment":"A","status":"received"}`,
        `{"type":"notice","sponsor":"Conti","amendment":"C","status":"received"}`,
        `{"type":"notice","sponsor":"Bruno","amendment":"D","status":"received"}`,
        `{"type":"notice","sponsor":"Rossi","amendment":"A","status":"passed_check"}`,
        `{"type":"notice","sponsor":"Rossi","amendment":"A","status":"adopted","vote_on":"A"}`,
        `{"type":"bad_line","line":6,"reason":"the passage is at version 1"}`,
        `{"type":"bad_line","line":7,"reason":"the passage is at version 1"}`,
        `{"type":"notice","sponsor":"Conti","amendment":"C","status":"passed_check"}`,
        `{"type":"bad_line","line":9,"reason":"the passage is at version 1"}`,
        `{"type":"notice","sponsor":"Bruno","amendment":"D","status":"passed_check"}`,
        `{"type":"notice","sponsor":"Greco","amendment":"E","status":"received"}`,
        `{"type":"notice","sponsor":"Greco","amendment":"E","status":"passed_check"}`,
        `{"type":"bad_line","line":13,"reason":"that amendment has passed its check already"}`,
        `{"type":"bill","passages":[{"number":2,"stage":"open","version":1,"text":"Answer within ten days, and publish the answer."},{"number":3,"stage":"open","version":0,"text":"This Act expires in 2030."}]}`,
        `{"type":"list","being_checked":0,"waiting_for":[],"votes":[{"amendment":"E","sponsor":"Greco","identical":[],"passage":2,"strike":"days","insert":"weeks","proposed":"Answer within ten weeks, and publish the answer.","rivals":0},{"amendment":"C","sponsor":"Conti","identical":[],"passage":2,"strike":"publish","insert":"file","proposed":"Answer within ten days, and file the answer.","rivals":0},{"amendment":"D","sponsor":"Bruno","identical":[],"passage":3,"strike":"2030","insert":"2035","proposed":"This Act expires in 2035.","rivals":0}]}`,
        `{"type":"notice","sponsor":"Conti","amendment":"C","status":"undecided"}`,
        `{"type":"notice","sponsor":"Bruno","amendment":"D","status":"undecided"}`,
        `{"type":"notice","sponsor":"Greco","amendment":"E","status":"undecided"}`,
      ]
  })
}

// The list

test "the rules order by kind, and then by the most words changed" {
  rules = `{"list_size":5,"order":[{"kind":["insert","strike"]},"most_words_changed"]}`
  with_sitting(rules: rules, () => {
    (exit_code, reports) = sit(command, [
      `{"type":"amendment","id":"I","sponsor":"Rossi","passage":2,"insert":"working","before":"days"}`,
      `{"type":"amendment","id":"S","sponsor":"Conti","passage":2,"strike":"within thirty days"}`,
      `{"type":"amendment","id":"R","sponsor":"Greco","passage":2,"strike":"thirty","insert":"ten"}`,
      `{"type":"amendment","id":"W","sponsor":"Bruno","passage":2,"strike":"publish the answer","insert":"file it"}`,
      `{"type":"amendment","id":"Y","sponsor":"Rossi","passage":3,"strike":"2030","insert":"2035"}`,
      `{"type":"amendment","id":"J","sponsor":"Conti","passage":3,"insert":"at the latest","after":"2030"}`,
      `{"type":"check","amendment":"I","result":"passed"}`,
      `{"type":"check","amendment":"S","result":"passed"}`,
      `{"type":"check","amendment":"R","result":"passed"}`,
      `{"type":"check","amendment":"W","result":"passed"}`,
      `{"type":"check","amendment":"Y","result":"passed"}`,
      `{"type":"check","amendment":"J","result":"passed"}`,
      `{"type":"cutoff","passage":3}`,
    ])

    expect exit_code == 0
    expect reports
      == opening + [
        `{"type":"notice","sponsor":"Rossi","amendment":"I","status":"received"}`,
        `{"type":"notice","sponsor":"Conti","amendment":"S","status":"received"}`,
        `{"type":"notice","sponsor":"Greco","amendment":"R","status":"received"}`,
        `{"type":"notice","sponsor":"Bruno","amendment":"W","status":"received"}`,
        `{"type":"notice","sponsor":"Rossi","amendment":"Y","status":"received"}`,
        `{"type":"notice","sponsor":"Conti","amendment":"J","status":"received"}`,
        `{"type":"notice","sponsor":"Rossi","amendment":"I","status":"passed_check"}`,
        `{"type":"notice","sponsor":"Conti","amendment":"S","status":"passed_check"}`,
        `{"type":"notice","sponsor":"Greco","amendment":"R","status":"passed_check"}`,
        `{"type":"notice","sponsor":"Bruno","amendment":"W","status":"passed_check"}`,
        `{"type":"notice","sponsor":"Rossi","amendment":"Y","status":"passed_check"}`,
        `{"type":"notice","sponsor":"Conti","amendment":"J","status":"passed_check"}`,
        `{"type":"bill","passages":[{"number":2,"stage":"open","version":0,"text":"Answer within thirty days, and publish the answer."},{"number":3,"stage":"closing","version":0,"text":"This Act expires in 2030."}]}`,
        `{"type":"list","being_checked":0,"waiting_for":[],"votes":[{"amendment":"J","sponsor":"Conti","identical":[],"passage":3,"strike":"","insert":"at the latest","proposed":"This Act expires in 2030 at the latest.","rivals":0},{"amendment":"I","sponsor":"Rossi","identical":[],"passage":2,"strike":"","insert":"working","proposed":"Answer within thirty working days, and publish the answer.","rivals":0},{"amendment":"S","sponsor":"Conti","identical":[],"passage":2,"strike":"within thirty days","insert":"","proposed":"Answer, and publish the answer.","rivals":2},{"amendment":"W","sponsor":"Bruno","identical":[],"passage":2,"strike":"publish the answer","insert":"file it","proposed":"Answer within thirty days, and file it.","rivals":0},{"amendment":"R","sponsor":"Greco","identical":[],"passage":2,"strike":"thirty","insert":"ten","proposed":"Answer within ten days, and publish the answer.","rivals":1}]}`,
        `{"type":"notice","sponsor":"Rossi","amendment":"I","status":"undecided"}`,
        `{"type":"notice","sponsor":"Conti","amendment":"S","status":"undecided"}`,
        `{"type":"notice","sponsor":"Greco","amendment":"R","status":"undecided"}`,
        `{"type":"notice","sponsor":"Bruno","amendment":"W","status":"undecided"}`,
        `{"type":"notice","sponsor":"Rossi","amendment":"Y","status":"undecided"}`,
        `{"type":"notice","sponsor":"Conti","amendment":"J","status":"undecided"}`,
      ]
  })
}

test "a held group takes no place, and a vote on it still counts" {
  rules = `{"list_size":2,"order":["passage",{"sponsor":["Government"]},"position"]}`
  with_sitting(rules: rules, () => {
    (exit_code, reports) = sit(command, [
      `{"type":"amendment","id":"R","sponsor":"Rossi","passage":2,"strike":"thirty","insert":"ten"}`,
      `{"type":"amendment","id":"G","sponsor":"Government","passage":2,"strike":"thirty","insert":"sixty"}`,
      `{"type":"amendment","id":"F","sponsor":"Government","passage":2,"strike":"Answer","insert":"Reply"}`,
      `{"type":"amendment","id":"P","sponsor":"Greco","passage":2,"strike":"publish","insert":"file"}`,
      `{"type":"amendment","id":"X","sponsor":"Bruno","passage":3,"strike":"2030","insert":"2035"}`,
      `{"type":"check","amendment":"R","result":"passed"}`,
      `{"type":"check","amendment":"F","result":"passed"}`,
      `{"type":"check","amendment":"P","result":"passed"}`,
      `{"type":"check","amendment":"X","result":"passed"}`,
      `{"type":"vote","amendment":"P","result":"rejected"}`,
      `{"type":"cutoff","passage":2}`,
    ])

    expect exit_code == 1
    expect reports
      == opening + [
        `{"type":"notice","sponsor":"Rossi","amendment":"R","status":"received"}`,
        `{"type":"notice","sponsor":"Government","amendment":"G","status":"received"}`,
        `{"type":"notice","sponsor":"Government","amendment":"F","status":"received"}`,
        `{"type":"notice","sponsor":"Greco","amendment":"P","status":"received"}`,
        `{"type":"notice","sponsor":"Bruno","amendment":"X","status":"received"}`,
        `{"type":"notice","sponsor":"Rossi","amendment":"R","status":"passed_check"}`,
        `{"type":"notice","sponsor":"Government","amendment":"F","status":"passed_check"}`,
        `{"type":"notice","sponsor":"Greco","amendment":"P","status":"passed_check"}`,
        `{"type":"notice","sponsor":"Bruno","amendment":"X","status":"passed_check"}`,
        `{"type":"notice","sponsor":"Greco","amendment":"P","status":"rejected","vote_on":"P"}`,
        `{"type":"bill","passages":[{"number":2,"stage":"closing","version":0,"text":"Answer within thirty days, and publish the answer."},{"number":3,"stage":"open","version":0,"text":"This Act expires in 2030."}]}`,
        `{"type":"list","being_checked":1,"waiting_for":[{"amendment":"G","passage":2}],"votes":[{"amendment":"F","sponsor":"Government","identical":[],"passage":2,"strike":"Answer","insert":"Reply","proposed":"Reply within thirty days, and publish the answer.","rivals":0},{"amendment":"X","sponsor":"Bruno","identical":[],"passage":3,"strike":"2030","insert":"2035","proposed":"This Act expires in 2035.","rivals":0}]}`,
        `{"type":"notice","sponsor":"Government","amendment":"G","status":"check_delayed"}`,
        `{"type":"notice","sponsor":"Rossi","amendment":"R","status":"undecided"}`,
        `{"type":"notice","sponsor":"Government","amendment":"G","status":"undecided"}`,
        `{"type":"notice","sponsor":"Government","amendment":"F","status":"undecided"}`,
        `{"type":"notice","sponsor":"Bruno","amendment":"X","status":"undecided"}`,
      ]
  })
}

test "each listed vote has its number of rivals" {
  rules = `{"list_size":6,"order":["passage",{"sponsor":["Government"]},"position"]}`
  with_sitting(rules: rules, () => {
    (exit_code, reports) = sit(command, [
      `{"type":"amendment","id":"A","sponsor":"Rossi","passage":2,"strike":"thirty","insert":"ten"}`,
      `{"type":"amendment","id":"B","sponsor":"Conti","passage":2,"strike":"thirty days","insert":"ten days"}`,
      `{"type":"amendment","id":"C","sponsor":"Greco","passage":2,"strike":"thirty days","insert":"a month"}`,
      `{"type":"amendment","id":"D","sponsor":"Bruno","passage":2,"insert":"working","before":"days"}`,
      `{"type":"amendment","id":"E","sponsor":"Bruno","passage":2,"insert":"clear","after":"thirty"}`,
      `{"type":"amendment","id":"F","sponsor":"Greco","passage":2,"strike":"days","insert":"weeks"}`,
      `{"type":"amendment","id":"X","sponsor":"Rossi","passage":3,"strike":"2030","insert":"2035"}`,
      `{"type":"check","amendment":"A","result":"passed"}`,
      `{"type":"check","amendment":"B","result":"passed"}`,
      `{"type":"check","amendment":"C","result":"passed"}`,
      `{"type":"check","amendment":"D","result":"passed"}`,
      `{"type":"check","amendment":"E","result":"passed"}`,
      `{"type":"check","amendment":"X","result":"passed"}`,
      `{"type":"cutoff","passage":2}`,
    ])

    expect exit_code == 1
    expect reports
      == opening + [
        `{"type":"notice","sponsor":"Rossi","amendment":"A","status":"received"}`,
        `{"type":"notice","sponsor":"Conti","amendment":"B","status":"received"}`,
        `{"type":"notice","sponsor":"Greco","amendment":"C","status":"received"}`,
        `{"type":"notice","sponsor":"Bruno","amendment":"D","status":"received"}`,
        `{"type":"notice","sponsor":"Bruno","amendment":"E","status":"received"}`,
        `{"type":"notice","sponsor":"Greco","amendment":"F","status":"received"}`,
        `{"type":"notice","sponsor":"Rossi","amendment":"X","status":"received"}`,
        `{"type":"notice","sponsor":"Rossi","amendment":"A","status":"passed_check"}`,
        `{"type":"notice","sponsor":"Conti","amendment":"B","status":"passed_check"}`,
        `{"type":"notice","sponsor":"Greco","amendment":"C","status":"passed_check"}`,
        `{"type":"notice","sponsor":"Bruno","amendment":"D","status":"passed_check"}`,
        `{"type":"notice","sponsor":"Bruno","amendment":"E","status":"passed_check"}`,
        `{"type":"notice","sponsor":"Rossi","amendment":"X","status":"passed_check"}`,
        `{"type":"bill","passages":[{"number":2,"stage":"closing","version":0,"text":"Answer within thirty days, and publish the answer."},{"number":3,"stage":"open","version":0,"text":"This Act expires in 2030."}]}`,
        `{"type":"list","being_checked":1,"waiting_for":[{"amendment":"F","passage":2}],"votes":[{"amendment":"A","sponsor":"Rossi","identical":["B"],"passage":2,"strike":"thirty","insert":"ten","proposed":"Answer within ten days, and publish the answer.","rivals":1},{"amendment":"C","sponsor":"Greco","identical":[],"passage":2,"strike":"thirty days","insert":"a month","proposed":"Answer within a month, and publish the answer.","rivals":5},{"amendment":"D","sponsor":"Bruno","identical":[],"passage":2,"strike":"","insert":"working","proposed":"Answer within thirty working days, and publish the answer.","rivals":1},{"amendment":"E","sponsor":"Bruno","identical":[],"passage":2,"strike":"","insert":"clear","proposed":"Answer within thirty clear days, and publish the answer.","rivals":1},{"amendment":"X","sponsor":"Rossi","identical":[],"passage":3,"strike":"2030","insert":"2035","proposed":"This Act expires in 2035.","rivals":0}]}`,
        `{"type":"notice","sponsor":"Greco","amendment":"F","status":"check_delayed"}`,
        `{"type":"notice","sponsor":"Rossi","amendment":"A","status":"undecided"}`,
        `{"type":"notice","sponsor":"Conti","amendment":"B","status":"undecided"}`,
        `{"type":"notice","sponsor":"Greco","amendment":"C","status":"undecided"}`,
        `{"type":"notice","sponsor":"Bruno","amendment":"D","status":"undecided"}`,
        `{"type":"notice","sponsor":"Bruno","amendment":"E","status":"undecided"}`,
        `{"type":"notice","sponsor":"Greco","amendment":"F","status":"undecided"}`,
        `{"type":"notice","sponsor":"Rossi","amendment":"X","status":"undecided"}`,
      ]
  })
}

// Identical amendments

test "a group's vote is on its narrowest member, in its first member's place" {
  with_sitting(() => {
    (exit_code, reports) = sit(command, [
      `{"type":"amendment","id":"A","sponsor":"Rossi","passage":2,"strike":"thirty","insert":"ten"}`,
      `{"type":"amendment","id":"C","sponsor":"Conti","passage":2,"strike":"publish","insert":"file"}`,
      `{"type":"amendment","id":"G","sponsor":"Greco","passage":2,"strike":"Answer within thirty days, and publish the answer.","insert":"Answer within ten days, and publish the answer."}`,
      `{"type":"amendment","id":"D","sponsor":"Bruno","passage":2,"strike":"within","insert":"in"}`,
      `{"type":"amendment","id":"E","sponsor":"Neri","passage":2,"strike":"thirty days","insert":"ten days"}`,
      `{"type":"amendment","id":"H","sponsor":"Villa","passage":2,"strike":"thirty","insert":"ten"}`,
      `{"type":"amendment","id":"J","sponsor":"Bruno","passage":2,"strike":"thirty","insert":"sixty"}`,
      `{"type":"check","amendment":"H","result":"passed"}`,
      `{"type":"check","amendment":"G","result":"passed"}`,
      `{"type":"check","amendment":"E","result":"passed"}`,
      `{"type":"check","amendment":"D","result":"passed"}`,
      `{"type":"check","amendment":"C","result":"passed"}`,
      `{"type":"check","amendment":"A","result":"passed"}`,
      `{"type":"check","amendment":"J","result":"passed"}`,
      `{"type":"cutoff","passage":2}`,
    ])

    expect exit_code == 0
    expect reports
      == opening + [
        `{"type":"notice","sponsor":"Rossi","amendment":"A","status":"received"}`,
        `{"type":"notice","sponsor":"Conti","amendment":"C","status":"received"}`,
        `{"type":"notice","sponsor":"Greco","amendment":"G","status":"received"}`,
        `{"type":"notice","sponsor":"Bruno","amendment":"D","status":"received"}`,
        `{"type":"notice","sponsor":"Neri","amendment":"E","status":"received"}`,
        `{"type":"notice","sponsor":"Villa","amendment":"H","status":"received"}`,
        `{"type":"notice","sponsor":"Bruno","amendment":"J","status":"received"}`,
        `{"type":"notice","sponsor":"Villa","amendment":"H","status":"passed_check"}`,
        `{"type":"notice","sponsor":"Greco","amendment":"G","status":"passed_check"}`,
        `{"type":"notice","sponsor":"Neri","amendment":"E","status":"passed_check"}`,
        `{"type":"notice","sponsor":"Bruno","amendment":"D","status":"passed_check"}`,
        `{"type":"notice","sponsor":"Conti","amendment":"C","status":"passed_check"}`,
        `{"type":"notice","sponsor":"Rossi","amendment":"A","status":"passed_check"}`,
        `{"type":"notice","sponsor":"Bruno","amendment":"J","status":"passed_check"}`,
        `{"type":"bill","passages":[{"number":2,"stage":"closing","version":0,"text":"Answer within thirty days, and publish the answer."},{"number":3,"stage":"open","version":0,"text":"This Act expires in 2030."}]}`,
        `{"type":"list","being_checked":0,"waiting_for":[],"votes":[{"amendment":"A","sponsor":"Rossi","identical":["G","E","H"],"passage":2,"strike":"thirty","insert":"ten","proposed":"Answer within ten days, and publish the answer.","rivals":1},{"amendment":"D","sponsor":"Bruno","identical":[],"passage":2,"strike":"within","insert":"in","proposed":"Answer in thirty days, and publish the answer.","rivals":1},{"amendment":"J","sponsor":"Bruno","identical":[],"passage":2,"strike":"thirty","insert":"sixty","proposed":"Answer within sixty days, and publish the answer.","rivals":4}]}`,
        `{"type":"notice","sponsor":"Rossi","amendment":"A","status":"undecided"}`,
        `{"type":"notice","sponsor":"Conti","amendment":"C","status":"undecided"}`,
        `{"type":"notice","sponsor":"Greco","amendment":"G","status":"undecided"}`,
        `{"type":"notice","sponsor":"Bruno","amendment":"D","status":"undecided"}`,
        `{"type":"notice","sponsor":"Neri","amendment":"E","status":"undecided"}`,
        `{"type":"notice","sponsor":"Villa","amendment":"H","status":"undecided"}`,
        `{"type":"notice","sponsor":"Bruno","amendment":"J","status":"undecided"}`,
      ]
  })
}

test "adopting the narrowest member leaves the amendments to other words" {
  rules = `{"list_size":3,"order":["passage",{"sponsor":["Government"]},"position"],"may_file_late":["Government"]}`
  with_sitting(rules: rules, () => {
    (exit_code, reports) = sit(command, [
      `{"type":"amendment","id":"A","sponsor":"Rossi","passage":2,"strike":"thirty","insert":"ten"}`,
      `{"type":"amendment","id":"C","sponsor":"Conti","passage":2,"strike":"publish","insert":"file"}`,
      `{"type":"amendment","id":"G","sponsor":"Greco","passage":2,"strike":"Answer within thirty days, and publish the answer.","insert":"Answer within ten days, and publish the answer."}`,
      `{"type":"check","amendment":"A","result":"passed"}`,
      `{"type":"check","amendment":"C","result":"passed"}`,
      `{"type":"check","amendment":"G","result":"passed"}`,
      `{"type":"cutoff","passage":2}`,
      `{"type":"vote","amendment":"A","result":"adopted"}`,
      `{"type":"check","amendment":"C","result":"passed","version":1}`,
      `{"type":"amendment","id":"Z","sponsor":"Government","passage":2,"strike":"days","insert":"weeks"}`,
      `{"type":"check","amendment":"Z","result":"passed"}`,
    ])

    expect exit_code == 0
    expect reports
      == opening + [
        `{"type":"notice","sponsor":"Rossi","amendment":"A","status":"received"}`,
        `{"type":"notice","sponsor":"Conti","amendment":"C","status":"received"}`,
        `{"type":"notice","sponsor":"Greco","amendment":"G","status":"received"}`,
        `{"type":"notice","sponsor":"Rossi","amendment":"A","status":"passed_check"}`,
        `{"type":"notice","sponsor":"Conti","amendment":"C","status":"passed_check"}`,
        `{"type":"notice","sponsor":"Greco","amendment":"G","status":"passed_check"}`,
        `{"type":"notice","sponsor":"Rossi","amendment":"A","status":"adopted","vote_on":"A"}`,
        `{"type":"notice","sponsor":"Greco","amendment":"G","status":"adopted","vote_on":"A"}`,
        `{"type":"notice","sponsor":"Conti","amendment":"C","status":"passed_check"}`,
        `{"type":"notice","sponsor":"Government","amendment":"Z","status":"received"}`,
        `{"type":"notice","sponsor":"Government","amendment":"Z","status":"passed_check"}`,
        `{"type":"bill","passages":[{"number":2,"stage":"closing","version":1,"text":"Answer within ten days, and publish the answer."},{"number":3,"stage":"open","version":0,"text":"This Act expires in 2030."}]}`,
        `{"type":"list","being_checked":0,"waiting_for":[],"votes":[{"amendment":"Z","sponsor":"Government","identical":[],"passage":2,"strike":"days","insert":"weeks","proposed":"Answer within ten weeks, and publish the answer.","rivals":0},{"amendment":"C","sponsor":"Conti","identical":[],"passage":2,"strike":"publish","insert":"file","proposed":"Answer within ten days, and file the answer.","rivals":0}]}`,
        `{"type":"notice","sponsor":"Conti","amendment":"C","status":"undecided"}`,
        `{"type":"notice","sponsor":"Government","amendment":"Z","status":"undecided"}`,
      ]
  })
}

test "an insertion strikes no words, and a narrower twin has to have passed its check" {
  with_sitting(() => {
    (exit_code, reports) = sit(command, [
      `{"type":"amendment","id":"P","sponsor":"Government","passage":2,"strike":"days","insert":"working days"}`,
      `{"type":"amendment","id":"Q","sponsor":"Rossi","passage":2,"after":"thirty","insert":"working"}`,
      `{"type":"amendment","id":"S","sponsor":"Greco","passage":3,"strike":"expires in 2030","insert":"expires in 2035"}`,
      `{"type":"amendment","id":"T","sponsor":"Conti","passage":3,"strike":"2030","insert":"2035"}`,
      `{"type":"check","amendment":"P","result":"passed"}`,
      `{"type":"check","amendment":"Q","result":"passed"}`,
      `{"type":"check","amendment":"S","result":"passed"}`,
      `{"type":"cutoff","passage":3}`,
    ])

    expect exit_code == 1
    expect reports
      == opening + [
        `{"type":"notice","sponsor":"Government","amendment":"P","status":"received"}`,
        `{"type":"notice","sponsor":"Rossi","amendment":"Q","status":"received"}`,
        `{"type":"notice","sponsor":"Greco","amendment":"S","status":"received"}`,
        `{"type":"notice","sponsor":"Conti","amendment":"T","status":"received"}`,
        `{"type":"notice","sponsor":"Government","amendment":"P","status":"passed_check"}`,
        `{"type":"notice","sponsor":"Rossi","amendment":"Q","status":"passed_check"}`,
        `{"type":"notice","sponsor":"Greco","amendment":"S","status":"passed_check"}`,
        `{"type":"bill","passages":[{"number":2,"stage":"open","version":0,"text":"Answer within thirty days, and publish the answer."},{"number":3,"stage":"closing","version":0,"text":"This Act expires in 2030."}]}`,
        `{"type":"list","being_checked":1,"waiting_for":[{"amendment":"T","passage":3}],"votes":[{"amendment":"Q","sponsor":"Rossi","identical":["P"],"passage":2,"strike":"","insert":"working","proposed":"Answer within thirty working days, and publish the answer.","rivals":0},{"amendment":"S","sponsor":"Greco","identical":[],"passage":3,"strike":"expires in 2030","insert":"expires in 2035","proposed":"This Act expires in 2035.","rivals":1}]}`,
        `{"type":"notice","sponsor":"Conti","amendment":"T","status":"check_delayed"}`,
        `{"type":"notice","sponsor":"Government","amendment":"P","status":"undecided"}`,
        `{"type":"notice","sponsor":"Rossi","amendment":"Q","status":"undecided"}`,
        `{"type":"notice","sponsor":"Greco","amendment":"S","status":"undecided"}`,
        `{"type":"notice","sponsor":"Conti","amendment":"T","status":"undecided"}`,
      ]
  })
}

test "a vote that names the wide draft still applies it as drafted" {
  with_sitting(() => {
    (exit_code, reports) = sit(command, [
      `{"type":"amendment","id":"A","sponsor":"Rossi","passage":2,"strike":"thirty","insert":"ten"}`,
      `{"type":"amendment","id":"C","sponsor":"Conti","passage":2,"strike":"publish","insert":"file"}`,
      `{"type":"amendment","id":"G","sponsor":"Greco","passage":2,"strike":"Answer within thirty days, and publish the answer.","insert":"Answer within ten days, and publish the answer."}`,
      `{"type":"check","amendment":"A","result":"passed"}`,
      `{"type":"check","amendment":"C","result":"passed"}`,
      `{"type":"check","amendment":"G","result":"passed"}`,
      `{"type":"vote","amendment":"G","result":"adopted"}`,
    ])

    expect exit_code == 0
    expect reports
      == opening + [
        `{"type":"notice","sponsor":"Rossi","amendment":"A","status":"received"}`,
        `{"type":"notice","sponsor":"Conti","amendment":"C","status":"received"}`,
        `{"type":"notice","sponsor":"Greco","amendment":"G","status":"received"}`,
        `{"type":"notice","sponsor":"Rossi","amendment":"A","status":"passed_check"}`,
        `{"type":"notice","sponsor":"Conti","amendment":"C","status":"passed_check"}`,
        `{"type":"notice","sponsor":"Greco","amendment":"G","status":"passed_check"}`,
        `{"type":"notice","sponsor":"Rossi","amendment":"A","status":"adopted","vote_on":"G"}`,
        `{"type":"notice","sponsor":"Greco","amendment":"G","status":"adopted","vote_on":"G"}`,
        `{"type":"notice","sponsor":"Conti","amendment":"C","status":"fell","vote_on":"G"}`,
        `{"type":"bill","passages":[{"number":2,"stage":"open","version":1,"text":"Answer within ten days, and publish the answer."},{"number":3,"stage":"open","version":0,"text":"This Act expires in 2030."}]}`,
      ]
  })
}

test "after many rejections, one still ends all its twins, and so it does after a restart" {
  with_sitting(() => {
    (exit_code, reports) = sit(journaled, [
      `{"type":"amendment","id":"R1","sponsor":"Rossi","passage":2,"strike":"thirty","insert":"1"}`,
      `{"type":"check","amendment":"R1","result":"passed"}`,
      `{"type":"amendment","id":"R2","sponsor":"Rossi","passage":2,"strike":"thirty","insert":"2"}`,
      `{"type":"check","amendment":"R2","result":"passed"}`,
      `{"type":"amendment","id":"R3","sponsor":"Rossi","passage":2,"strike":"thirty","insert":"3"}`,
      `{"type":"check","amendment":"R3","result":"passed"}`,
      `{"type":"amendment","id":"R4","sponsor":"Rossi","passage":2,"strike":"thirty","insert":"4"}`,
      `{"type":"check","amendment":"R4","result":"passed"}`,
      `{"type":"amendment","id":"R5","sponsor":"Rossi","passage":2,"strike":"thirty","insert":"5"}`,
      `{"type":"check","amendment":"R5","result":"passed"}`,
      `{"type":"amendment","id":"R6","sponsor":"Rossi","passage":2,"strike":"thirty","insert":"6"}`,
      `{"type":"check","amendment":"R6","result":"passed"}`,
      `{"type":"amendment","id":"R7","sponsor":"Rossi","passage":2,"strike":"thirty","insert":"7"}`,
      `{"type":"check","amendment":"R7","result":"passed"}`,
      `{"type":"amendment","id":"R8","sponsor":"Rossi","passage":2,"strike":"thirty","insert":"8"}`,
      `{"type":"check","amendment":"R8","result":"passed"}`,
      `{"type":"amendment","id":"R9","sponsor":"Rossi","passage":2,"strike":"thirty","insert":"9"}`,
      `{"type":"check","amendment":"R9","result":"passed"}`,
      `{"type":"amendment","id":"R10","sponsor":"Rossi","passage":2,"strike":"thirty","insert":"10"}`,
      `{"type":"check","amendment":"R10","result":"passed"}`,
      `{"type":"amendment","id":"T1","sponsor":"Conti","passage":2,"strike":"publish","insert":"file"}`,
      `{"type":"amendment","id":"T2","sponsor":"Greco","passage":2,"strike":"and publish the","insert":"and file the"}`,
      `{"type":"amendment","id":"U","sponsor":"Bruno","passage":2,"strike":"publish","insert":"post"}`,
      `{"type":"amendment","id":"V","sponsor":"Conti","passage":2,"strike":"Answer","insert":"Reply in writing"}`,
      `{"type":"check","amendment":"T1","result":"passed"}`,
      `{"type":"check","amendment":"T2","result":"passed"}`,
      `{"type":"check","amendment":"U","result":"passed"}`,
      `{"type":"check","amendment":"V","result":"passed"}`,
      `{"type":"vote","amendment":"R1","result":"rejected"}`,
      `{"type":"vote","amendment":"R2","result":"rejected"}`,
      `{"type":"vote","amendment":"R3","result":"rejected"}`,
      `{"type":"vote","amendment":"R4","result":"rejected"}`,
      `{"type":"vote","amendment":"R5","result":"rejected"}`,
      `{"type":"vote","amendment":"R6","result":"rejected"}`,
      `{"type":"vote","amendment":"R7","result":"rejected"}`,
      `{"type":"vote","amendment":"R8","result":"rejected"}`,
      `{"type":"vote","amendment":"R9","result":"rejected"}`,
      `{"type":"vote","amendment":"R10","result":"rejected"}`,
      `{"type":"amendment","id":"T3","sponsor":"Rossi","passage":2,"strike":"publish the answer","insert":"file the answer"}`,
      `{"type":"vote","amendment":"T2","result":"rejected"}`,
    ])

    expect exit_code == 0
    expect reports
      == opening + [
        `{"type":"notice","sponsor":"Rossi","amendment":"R1","status":"received"}`,
        `{"type":"notice","sponsor":"Rossi","amendment":"R1","status":"passed_check"}`,
        `{"type":"notice","sponsor":"Rossi","amendment":"R2","status":"received"}`,
        `{"type":"notice","sponsor":"Rossi","amendment":"R2","status":"passed_check"}`,
        `{"type":"notice","sponsor":"Rossi","amendment":"R3","status":"received"}`,
        `{"type":"notice","sponsor":"Rossi","amendment":"R3","status":"passed_check"}`,
        `{"type":"notice","sponsor":"Rossi","amendment":"R4","status":"received"}`,
        `{"type":"notice","sponsor":"Rossi","amendment":"R4","status":"passed_check"}`,
        `{"type":"notice","sponsor":"Rossi","amendment":"R5","status":"received"}`,
        `{"type":"notice","sponsor":"Rossi","amendment":"R5","status":"passed_check"}`,
        `{"type":"notice","sponsor":"Rossi","amendment":"R6","status":"received"}`,
        `{"type":"notice","sponsor":"Rossi","amendment":"R6","status":"passed_check"}`,
        `{"type":"notice","sponsor":"Rossi","amendment":"R7","status":"received"}`,
        `{"type":"notice","sponsor":"Rossi","amendment":"R7","status":"passed_check"}`,
        `{"type":"notice","sponsor":"Rossi","amendment":"R8","status":"received"}`,
        `{"type":"notice","sponsor":"Rossi","amendment":"R8","status":"passed_check"}`,
        `{"type":"notice","sponsor":"Rossi","amendment":"R9","status":"received"}`,
        `{"type":"notice","sponsor":"Rossi","amendment":"R9","status":"passed_check"}`,
        `{"type":"notice","sponsor":"Rossi","amendment":"R10","status":"received"}`,
        `{"type":"notice","sponsor":"Rossi","amendment":"R10","status":"passed_check"}`,
        `{"type":"notice","sponsor":"Conti","amendment":"T1","status":"received"}`,
        `{"type":"notice","sponsor":"Greco","amendment":"T2","status":"received"}`,
        `{"type":"notice","sponsor":"Bruno","amendment":"U","status":"received"}`,
        `{"type":"notice","sponsor":"Conti","amendment":"V","status":"received"}`,
        `{"type":"notice","sponsor":"Conti","amendment":"T1","status":"passed_check"}`,
        `{"type":"notice","sponsor":"Greco","amendment":"T2","status":"passed_check"}`,
        `{"type":"notice","sponsor":"Bruno","amendment":"U","status":"passed_check"}`,
        `{"type":"notice","sponsor":"Conti","amendment":"V","status":"passed_check"}`,
        `{"type":"notice","sponsor":"Rossi","amendment":"R1","status":"rejected","vote_on":"R1"}`,
        `{"type":"notice","sponsor":"Rossi","amendment":"R2","status":"rejected","vote_on":"R2"}`,
        `{"type":"notice","sponsor":"Rossi","amendment":"R3","status":"rejected","vote_on":"R3"}`,
        `{"type":"notice","sponsor":"Rossi","amendment":"R4","status":"rejected","vote_on":"R4"}`,
        `{"type":"notice","sponsor":"Rossi","amendment":"R5","status":"rejected","vote_on":"R5"}`,
        `{"type":"notice","sponsor":"Rossi","amendment":"R6","status":"rejected","vote_on":"R6"}`,
        `{"type":"notice","sponsor":"Rossi","amendment":"R7","status":"rejected","vote_on":"R7"}`,
        `{"type":"notice","sponsor":"Rossi","amendment":"R8","status":"rejected","vote_on":"R8"}`,
        `{"type":"notice","sponsor":"Rossi","amendment":"R9","status":"rejected","vote_on":"R9"}`,
        `{"type":"notice","sponsor":"Rossi","amendment":"R10","status":"rejected","vote_on":"R10"}`,
        `{"type":"notice","sponsor":"Rossi","amendment":"T3","status":"received"}`,
        `{"type":"notice","sponsor":"Conti","amendment":"T1","status":"rejected","vote_on":"T2"}`,
        `{"type":"notice","sponsor":"Greco","amendment":"T2","status":"rejected","vote_on":"T2"}`,
        `{"type":"notice","sponsor":"Rossi","amendment":"T3","status":"rejected","vote_on":"T2"}`,
        `{"type":"list","being_checked":0,"waiting_for":[],"votes":[{"amendment":"V","sponsor":"Conti","identical":[],"passage":2,"strike":"Answer","insert":"Reply in writing","proposed":"Reply in writing within thirty days, and publish the answer.","rivals":0},{"amendment":"U","sponsor":"Bruno","identical":[],"passage":2,"strike":"publish","insert":"post","proposed":"Answer within thirty days, and post the answer.","rivals":0}]}`,
        `{"type":"notice","sponsor":"Bruno","amendment":"U","status":"undecided"}`,
        `{"type":"notice","sponsor":"Conti","amendment":"V","status":"undecided"}`,
      ]

    (next_exit_code, next_reports) = sit(journaled, [
      `{"type":"amendment","id":"U2","sponsor":"Greco","passage":2,"strike":"and publish","insert":"and post"}`,
      `{"type":"amendment","id":"T4","sponsor":"Rossi","passage":2,"strike":"publish","insert":"file"}`,
      `{"type":"vote","amendment":"V","result":"adopted"}`,
      `{"type":"vote","amendment":"U","result":"rejected"}`,
      `{"type":"check","amendment":"T4","result":"passed","version":1}`,
    ])

    expect next_exit_code == 0
    expect next_reports == [
      `{"type":"bill","passages":[{"number":2,"stage":"open","version":0,"text":"Answer within thirty days, and publish the answer."},{"number":3,"stage":"open","version":0,"text":"This Act expires in 2030."}]}`,
      `{"type":"list","being_checked":0,"waiting_for":[],"votes":[{"amendment":"V","sponsor":"Conti","identical":[],"passage":2,"strike":"Answer","insert":"Reply in writing","proposed":"Reply in writing within thirty days, and publish the answer.","rivals":0},{"amendment":"U","sponsor":"Bruno","identical":[],"passage":2,"strike":"publish","insert":"post","proposed":"Answer within thirty days, and post the answer.","rivals":0}]}`,
      `{"type":"notice","sponsor":"Greco","amendment":"U2","status":"received"}`,
      `{"type":"notice","sponsor":"Rossi","amendment":"T4","status":"received"}`,
      `{"type":"notice","sponsor":"Conti","amendment":"V","status":"adopted","vote_on":"V"}`,
      `{"type":"notice","sponsor":"Bruno","amendment":"U","status":"rejected","vote_on":"U"}`,
      `{"type":"notice","sponsor":"Greco","amendment":"U2","status":"rejected","vote_on":"U"}`,
      `{"type":"notice","sponsor":"Rossi","amendment":"T4","status":"passed_check"}`,
      `{"type":"bill","passages":[{"number":2,"stage":"open","version":1,"text":"Reply in writing within thirty days, and publish the answer."},{"number":3,"stage":"open","version":0,"text":"This Act expires in 2030."}]}`,
      `{"type":"list","being_checked":0,"waiting_for":[],"votes":[{"amendment":"T4","sponsor":"Rossi","identical":[],"passage":2,"strike":"publish","insert":"file","proposed":"Reply in writing within thirty days, and file the answer.","rivals":0}]}`,
      `{"type":"notice","sponsor":"Rossi","amendment":"T4","status":"undecided"}`,
    ]

    // The journal is for that bill alone.
    write_file("bill.txt", plain_bill.replace("2030", "2031"))
    result = run_command(journaled)
    expect result.exit_code == 2 and result.stdout == "" and result.stderr.contains("different")
  })
}

// Keeps

test "a keep precludes what would change its words, and leaves what only borders them" {
  with_sitting(() => {
    (exit_code, reports) = sit(command, [
      `{"type":"amendment","id":"A","sponsor":"Rossi","passage":2,"strike":"thirty","insert":"ten"}`,
      `{"type":"amendment","id":"B","sponsor":"Conti","passage":2,"insert":"working","before":"days"}`,
      `{"type":"amendment","id":"C","sponsor":"Greco","passage":2,"strike":"days, and publish the answer","insert":"days"}`,
      `{"type":"amendment","id":"G","sponsor":"Government","passage":2,"strike":"thirty","insert":"sixty"}`,
      `{"type":"amendment","id":"D","sponsor":"Bruno","passage":2,"insert":"at most","before":"thirty days"}`,
      `{"type":"amendment","id":"E","sponsor":"Bruno","passage":2,"insert":"of receipt","after":"thirty days"}`,
      `{"type":"amendment","id":"X","sponsor":"Rossi","passage":3,"strike":"2030","insert":"2035"}`,
      `{"type":"check","amendment":"A","result":"passed"}`,
      `{"type":"check","amendment":"B","result":"passed"}`,
      `{"type":"check","amendment":"C","result":"passed"}`,
      `{"type":"check","amendment":"D","result":"passed"}`,
      `{"type":"check","amendment":"E","result":"passed"}`,
      `{"type":"check","amendment":"X","result":"passed"}`,
      `{"type":"keep","passage":2,"words":"thirty days"}`,
      `{"type":"vote","amendment":"A","result":"adopted"}`,
    ])

    expect exit_code == 1
    expect reports
      == opening + [
        `{"type":"notice","sponsor":"Rossi","amendment":"A","status":"received"}`,
        `{"type":"notice","sponsor":"Conti","amendment":"B","status":"received"}`,
        `{"type":"notice","sponsor":"Greco","amendment":"C","status":"received"}`,
        `{"type":"notice","sponsor":"Government","amendment":"G","status":"received"}`,
        `{"type":"notice","sponsor":"Bruno","amendment":"D","status":"received"}`,
        `{"type":"notice","sponsor":"Bruno","amendment":"E","status":"received"}`,
        `{"type":"notice","sponsor":"Rossi","amendment":"X","status":"received"}`,
        `{"type":"notice","sponsor":"Rossi","amendment":"A","status":"passed_check"}`,
        `{"type":"notice","sponsor":"Conti","amendment":"B","status":"passed_check"}`,
        `{"type":"notice","sponsor":"Greco","amendment":"C","status":"passed_check"}`,
        `{"type":"notice","sponsor":"Bruno","amendment":"D","status":"passed_check"}`,
        `{"type":"notice","sponsor":"Bruno","amendment":"E","status":"passed_check"}`,
        `{"type":"notice","sponsor":"Rossi","amendment":"X","status":"passed_check"}`,
        `{"type":"notice","sponsor":"Rossi","amendment":"A","status":"precluded"}`,
        `{"type":"notice","sponsor":"Conti","amendment":"B","status":"precluded"}`,
        `{"type":"notice","sponsor":"Greco","amendment":"C","status":"precluded"}`,
        `{"type":"notice","sponsor":"Government","amendment":"G","status":"precluded"}`,
        `{"type":"bad_line","line":15,"reason":"that amendment is no longer pending"}`,
        `{"type":"bill","passages":[{"number":2,"stage":"open","version":0,"text":"Answer within thirty days, and publish the answer.","kept":[{"at":3,"words":"thirty days"}]},{"number":3,"stage":"open","version":0,"text":"This Act expires in 2030."}]}`,
        `{"type":"list","being_checked":0,"waiting_for":[],"votes":[{"amendment":"D","sponsor":"Bruno","identical":[],"passage":2,"strike":"","insert":"at most","proposed":"Answer within at most thirty days, and publish the answer.","rivals":0},{"amendment":"E","sponsor":"Bruno","identical":[],"passage":2,"strike":"","insert":"of receipt","proposed":"Answer within thirty days of receipt, and publish the answer.","rivals":0},{"amendment":"X","sponsor":"Rossi","identical":[],"passage":3,"strike":"2030","insert":"2035","proposed":"This Act expires in 2035.","rivals":0}]}`,
        `{"type":"notice","sponsor":"Bruno","amendment":"D","status":"undecided"}`,
        `{"type":"notice","sponsor":"Bruno","amendment":"E","status":"undecided"}`,
        `{"type":"notice","sponsor":"Rossi","amendment":"X","status":"undecided"}`,
      ]
  })
}

test "a filing on kept words is refused, wherever an adoption has moved them" {
  with_sitting(() => {
    (exit_code, reports) = sit(command, [
      `{"type":"keep","passage":2,"words":"thirty days","version":0}`,
      `{"type":"amendment","id":"A","sponsor":"Rossi","passage":2,"strike":"thirty","insert":"ten"}`,
      `{"type":"amendment","id":"B","sponsor":"Conti","passage":2,"insert":"working","before":"days"}`,
      `{"type":"amendment","id":"C","sponsor":"Greco","passage":2,"strike":"within thirty","insert":"in thirty"}`,
      `{"type":"amendment","id":"D","sponsor":"Bruno","passage":2,"strike":"within","insert":"in no more than"}`,
      `{"type":"check","amendment":"D","result":"passed"}`,
      `{"type":"vote","amendment":"D","result":"adopted"}`,
      `{"type":"amendment","id":"E","sponsor":"Rossi","passage":2,"strike":"days","insert":"weeks"}`,
      `{"type":"amendment","id":"F","sponsor":"Rossi","passage":2,"version":0,"strike":"days","insert":"weeks"}`,
      `{"type":"amendment","id":"H","sponsor":"Conti","passage":2,"strike":"no more","insert":"less"}`,
      `{"type":"check","amendment":"H","result":"passed"}`,
    ])

    expect exit_code == 0
    expect reports
      == opening + [
        `{"type":"notice","sponsor":"Rossi","amendment":"A","status":"refused","reason":"it would change words that the chamber has kept"}`,
        `{"type":"notice","sponsor":"Conti","amendment":"B","status":"refused","reason":"it would change words that the chamber has kept"}`,
        `{"type":"notice","sponsor":"Greco","amendment":"C","status":"refused","reason":"it would change words that the chamber has kept"}`,
        `{"type":"notice","sponsor":"Bruno","amendment":"D","status":"received"}`,
        `{"type":"notice","sponsor":"Bruno","amendment":"D","status":"passed_check"}`,
        `{"type":"notice","sponsor":"Bruno","amendment":"D","status":"adopted","vote_on":"D"}`,
        `{"type":"notice","sponsor":"Rossi","amendment":"E","status":"refused","reason":"it would change words that the chamber has kept"}`,
        `{"type":"notice","sponsor":"Rossi","amendment":"F","status":"refused","reason":"the passage is at version 1"}`,
        `{"type":"notice","sponsor":"Conti","amendment":"H","status":"received"}`,
        `{"type":"notice","sponsor":"Conti","amendment":"H","status":"passed_check"}`,
        `{"type":"bill","passages":[{"number":2,"stage":"open","version":1,"text":"Answer in no more than thirty days, and publish the answer.","kept":[{"at":6,"words":"thirty days"}]},{"number":3,"stage":"open","version":0,"text":"This Act expires in 2030."}]}`,
        `{"type":"list","being_checked":0,"waiting_for":[],"votes":[{"amendment":"H","sponsor":"Conti","identical":[],"passage":2,"strike":"no more","insert":"less","proposed":"Answer in less than thirty days, and publish the answer.","rivals":0}]}`,
        `{"type":"notice","sponsor":"Conti","amendment":"H","status":"undecided"}`,
      ]
  })
}

test "keeps join where they share a word, and keep only the words that they quote" {
  with_sitting(bill: "1. The Minister shall answer, and shall publish the answer.\n", () => {
    (exit_code, reports) = sit(command, [
      `{"type":"keep","passage":1,"words":"shall"}`,
      `{"type":"keep","passage":1,"words":"shall","before":"publish"}`,
      `{"type":"keep","passage":1,"words":"publish the"}`,
      `{"type":"keep","passage":1,"words":"the answer"}`,
      `{"type":"keep","passage":1,"words":"publish"}`,
      `{"type":"keep","passage":1,"words":"Minister"}`,
      `{"type":"amendment","id":"A","sponsor":"Rossi","passage":1,"insert":"promptly","before":"publish"}`,
      `{"type":"amendment","id":"B","sponsor":"Conti","passage":1,"insert":"full","after":"the"}`,
      `{"type":"amendment","id":"C","sponsor":"Greco","passage":1,"strike":"shall","insert":"may","after":"Minister"}`,
      `{"type":"check","amendment":"A","result":"passed"}`,
      `{"type":"check","amendment":"C","result":"passed"}`,
      `{"type":"vote","amendment":"A","result":"adopted"}`,
      `{"type":"check","amendment":"C","result":"passed","version":1}`,
    ])

    expect exit_code == 1
    expect reports == [
      `{"type":"bill","passages":[{"number":1,"stage":"open","version":0,"text":"The Minister shall answer, and shall publish the answer."}]}`,
      `{"type":"list","being_checked":0,"waiting_for":[],"votes":[]}`,
      `{"type":"bad_line","line":1,"reason":"the quoted words are in the passage more than once"}`,
      `{"type":"notice","sponsor":"Rossi","amendment":"A","status":"received"}`,
      `{"type":"notice","sponsor":"Conti","amendment":"B","status":"refused","reason":"it would change words that the chamber has kept"}`,
      `{"type":"notice","sponsor":"Greco","amendment":"C","status":"received"}`,
      `{"type":"notice","sponsor":"Rossi","amendment":"A","status":"passed_check"}`,
      `{"type":"notice","sponsor":"Greco","amendment":"C","status":"passed_check"}`,
      `{"type":"notice","sponsor":"Rossi","amendment":"A","status":"adopted","vote_on":"A"}`,
      `{"type":"notice","sponsor":"Greco","amendment":"C","status":"passed_check"}`,
      `{"type":"bill","passages":[{"number":1,"stage":"open","version":1,"text":"The Minister shall answer, and shall promptly publish the answer.","kept":[{"at":2,"words":"Minister"},{"at":7,"words":"shall"},{"at":9,"words":"publish the answer"}]}]}`,
      `{"type":"list","being_checked":0,"waiting_for":[],"votes":[{"amendment":"C","sponsor":"Greco","identical":[],"passage":1,"strike":"shall","insert":"may","proposed":"The Minister may answer, and shall promptly publish the answer.","rivals":0}]}`,
      `{"type":"notice","sponsor":"Greco","amendment":"C","status":"undecided"}`,
    ]
  })
}

test "a whole passage is kept once its amendments have been read" {
  with_sitting(() => {
    (exit_code, reports) = sit(command, [
      `{"type":"amendment","id":"A","sponsor":"Rossi","passage":2,"insert":"No fee is due.","after":"answer."}`,
      `{"type":"amendment","id":"B","sponsor":"Conti","passage":2,"strike":"thirty","insert":"ten"}`,
      `{"type":"amendment","id":"X","sponsor":"Bruno","passage":3,"strike":"2030","insert":"2035"}`,
      `{"type":"check","amendment":"A","result":"passed"}`,
      `{"type":"keep","passage":2,"whole":true}`,
      `{"type":"check","amendment":"B","result":"passed"}`,
      `{"type":"keep","passage":2,"whole":true}`,
      `{"type":"amendment","id":"C","sponsor":"Greco","passage":2,"strike":"publish","insert":"file"}`,
      `{"type":"check","amendment":"X","result":"passed"}`,
    ])

    expect exit_code == 1
    expect reports
      == opening + [
        `{"type":"notice","sponsor":"Rossi","amendment":"A","status":"received"}`,
        `{"type":"notice","sponsor":"Conti","amendment":"B","status":"received"}`,
        `{"type":"notice","sponsor":"Bruno","amendment":"X","status":"received"}`,
        `{"type":"notice","sponsor":"Rossi","amendment":"A","status":"passed_check"}`,
        `{"type":"bad_line","line":5,"reason":"an amendment to the passage is being checked"}`,
        `{"type":"notice","sponsor":"Conti","amendment":"B","status":"passed_check"}`,
        `{"type":"notice","sponsor":"Rossi","amendment":"A","status":"precluded"}`,
        `{"type":"notice","sponsor":"Conti","amendment":"B","status":"precluded"}`,
        `{"type":"notice","sponsor":"Greco","amendment":"C","status":"refused","reason":"it was filed after the cutoff"}`,
        `{"type":"notice","sponsor":"Bruno","amendment":"X","status":"passed_check"}`,
        `{"type":"bill","passages":[{"number":2,"stage":"closed","version":0,"text":"Answer within thirty days, and publish the answer.","kept":[{"at":1,"words":"Answer within thirty days, and publish the answer."}]},{"number":3,"stage":"open","version":0,"text":"This Act expires in 2030."}]}`,
        `{"type":"list","being_checked":0,"waiting_for":[],"votes":[{"amendment":"X","sponsor":"Bruno","identical":[],"passage":3,"strike":"2030","insert":"2035","proposed":"This Act expires in 2035.","rivals":0}]}`,
        `{"type":"notice","sponsor":"Bruno","amendment":"X","status":"undecided"}`,
      ]
  })
}

test "a journal carries on the keeps" {
  with_sitting(() => {
    (exit_code, reports) = sit(journaled, [
      `{"type":"amendment","id":"A","sponsor":"Rossi","passage":2,"strike":"thirty","insert":"ten"}`,
      `{"type":"amendment","id":"B","sponsor":"Conti","passage":2,"strike":"publish","insert":"file"}`,
      `{"type":"amendment","id":"C","sponsor":"Greco","passage":2,"strike":"publish","insert":"print"}`,
      `{"type":"check","amendment":"A","result":"passed"}`,
      `{"type":"check","amendment":"B","result":"passed"}`,
      `{"type":"check","amendment":"C","result":"passed"}`,
      `{"type":"keep","passage":2,"words":"thirty"}`,
    ])

    expect exit_code == 0
    expect reports
      == opening + [
        `{"type":"notice","sponsor":"Rossi","amendment":"A","status":"received"}`,
        `{"type":"notice","sponsor":"Conti","amendment":"B","status":"received"}`,
        `{"type":"notice","sponsor":"Greco","amendment":"C","status":"received"}`,
        `{"type":"notice","sponsor":"Rossi","amendment":"A","status":"passed_check"}`,
        `{"type":"notice","sponsor":"Conti","amendment":"B","status":"passed_check"}`,
        `{"type":"notice","sponsor":"Greco","amendment":"C","status":"passed_check"}`,
        `{"type":"notice","sponsor":"Rossi","amendment":"A","status":"precluded"}`,
        `{"type":"bill","passages":[{"number":2,"stage":"open","version":0,"text":"Answer within thirty days, and publish the answer.","kept":[{"at":3,"words":"thirty"}]},{"number":3,"stage":"open","version":0,"text":"This Act expires in 2030."}]}`,
        `{"type":"list","being_checked":0,"waiting_for":[],"votes":[{"amendment":"B","sponsor":"Conti","identical":[],"passage":2,"strike":"publish","insert":"file","proposed":"Answer within thirty days, and file the answer.","rivals":1},{"amendment":"C","sponsor":"Greco","identical":[],"passage":2,"strike":"publish","insert":"print","proposed":"Answer within thirty days, and print the answer.","rivals":1}]}`,
        `{"type":"notice","sponsor":"Conti","amendment":"B","status":"undecided"}`,
        `{"type":"notice","sponsor":"Greco","amendment":"C","status":"undecided"}`,
      ]

    (next_exit_code, next_reports) = sit(journaled, [
      `{"type":"amendment","id":"D","sponsor":"Rossi","passage":2,"strike":"thirty","insert":"eleven"}`,
      `{"type":"cutoff","passage":2}`,
      `{"type":"keep","passage":2,"words":"publish"}`,
    ])

    expect next_exit_code == 0
    expect next_reports == [
      `{"type":"bill","passages":[{"number":2,"stage":"open","version":0,"text":"Answer within thirty days, and publish the answer.","kept":[{"at":3,"words":"thirty"}]},{"number":3,"stage":"open","version":0,"text":"This Act expires in 2030."}]}`,
      `{"type":"list","being_checked":0,"waiting_for":[],"votes":[{"amendment":"B","sponsor":"Conti","identical":[],"passage":2,"strike":"publish","insert":"file","proposed":"Answer within thirty days, and file the answer.","rivals":1},{"amendment":"C","sponsor":"Greco","identical":[],"passage":2,"strike":"publish","insert":"print","proposed":"Answer within thirty days, and print the answer.","rivals":1}]}`,
      `{"type":"notice","sponsor":"Rossi","amendment":"D","status":"refused","reason":"it would change words that the chamber has kept"}`,
      `{"type":"notice","sponsor":"Conti","amendment":"B","status":"precluded"}`,
      `{"type":"notice","sponsor":"Greco","amendment":"C","status":"precluded"}`,
      `{"type":"bill","passages":[{"number":2,"stage":"closed","version":0,"text":"Answer within thirty days, and publish the answer.","kept":[{"at":3,"words":"thirty"},{"at":7,"words":"publish"}]},{"number":3,"stage":"open","version":0,"text":"This Act expires in 2030."}]}`,
      `{"type":"list","being_checked":0,"waiting_for":[],"votes":[]}`,
    ]
  })
}

// Filing after the cutoff

test "the Government files a compromise after the cutoff, and nobody else may" {
  with_sitting(rules: late_rules, () => {
    (exit_code, reports) = sit(command, [
      `{"type":"amendment","id":"A","sponsor":"Rossi","passage":2,"strike":"thirty","insert":"ten"}`,
      `{"type":"check","amendment":"A","result":"passed"}`,
      `{"type":"amendment","id":"B","sponsor":"Conti","passage":2,"strike":"thirty","insert":"sixty"}`,
      `{"type":"check","amendment":"B","result":"passed"}`,
      `{"type":"cutoff","passage":2}`,
      `{"type":"amendment","id":"G","sponsor":"Government","passage":2,"strike":"thirty","insert":"twenty"}`,
      `{"type":"amendment","id":"C","sponsor":"Conti","passage":2,"strike":"publish","insert":"file"}`,
      `{"type":"amendment","id":"D","sponsor":"government","passage":2,"strike":"publish","insert":"file"}`,
      `{"type":"check","amendment":"G","result":"passed"}`,
      `{"type":"vote","amendment":"G","result":"adopted"}`,
    ])

    expect exit_code == 0
    expect reports
      == opening + [
        `{"type":"notice","sponsor":"Rossi","amendment":"A","status":"received"}`,
        `{"type":"notice","sponsor":"Rossi","amendment":"A","status":"passed_check"}`,
        `{"type":"notice","sponsor":"Conti","amendment":"B","status":"received"}`,
        `{"type":"notice","sponsor":"Conti","amendment":"B","status":"passed_check"}`,
        `{"type":"notice","sponsor":"Government","amendment":"G","status":"received"}`,
        `{"type":"notice","sponsor":"Conti","amendment":"C","status":"refused","reason":"it was filed after the cutoff"}`,
        `{"type":"notice","sponsor":"government","amendment":"D","status":"refused","reason":"it was filed after the cutoff"}`,
        `{"type":"notice","sponsor":"Government","amendment":"G","status":"passed_check"}`,
        `{"type":"notice","sponsor":"Government","amendment":"G","status":"adopted","vote_on":"G"}`,
        `{"type":"notice","sponsor":"Rossi","amendment":"A","status":"fell","vote_on":"G"}`,
        `{"type":"notice","sponsor":"Conti","amendment":"B","status":"fell","vote_on":"G"}`,
        `{"type":"bill","passages":[{"number":2,"stage":"closed","version":1,"text":"Answer within twenty days, and publish the answer."},{"number":3,"stage":"open","version":0,"text":"This Act expires in 2030."}]}`,
      ]
  })
}

test "a late filing keeps its passage closing" {
  with_sitting(rules: late_rules, () => {
    (exit_code, reports) = sit(command, [
      `{"type":"amendment","id":"A","sponsor":"Rossi","passage":2,"strike":"thirty","insert":"ten"}`,
      `{"type":"check","amendment":"A","result":"passed"}`,
      `{"type":"cutoff","passage":2}`,
      `{"type":"amendment","id":"P","sponsor":"Rapporteur","passage":2,"strike":"publish","insert":"file"}`,
      `{"type":"vote","amendment":"A","result":"rejected"}`,
      `{"type":"check","amendment":"P","result":"passed"}`,
      `{"type":"amendment","id":"G","sponsor":"Government","passage":2,"insert":"working","before":"days"}`,
      `{"type":"check","amendment":"G","result":"passed"}`,
    ])

    expect exit_code == 0
    expect reports
      == opening + [
        `{"type":"notice","sponsor":"Rossi","amendment":"A","status":"received"}`,
        `{"type":"notice","sponsor":"Rossi","amendment":"A","status":"passed_check"}`,
        `{"type":"notice","sponsor":"Rapporteur","amendment":"P","status":"received"}`,
        `{"type":"notice","sponsor":"Rossi","amendment":"A","status":"rejected","vote_on":"A"}`,
        `{"type":"notice","sponsor":"Rapporteur","amendment":"P","status":"passed_check"}`,
        `{"type":"notice","sponsor":"Government","amendment":"G","status":"received"}`,
        `{"type":"notice","sponsor":"Government","amendment":"G","status":"passed_check"}`,
        `{"type":"bill","passages":[{"number":2,"stage":"closing","version":0,"text":"Answer within thirty days, and publish the answer."},{"number":3,"stage":"open","version":0,"text":"This Act expires in 2030."}]}`,
        `{"type":"list","being_checked":0,"waiting_for":[],"votes":[{"amendment":"G","sponsor":"Government","identical":[],"passage":2,"strike":"","insert":"working","proposed":"Answer within thirty working days, and publish the answer.","rivals":0},{"amendment":"P","sponsor":"Rapporteur","identical":[],"passage":2,"strike":"publish","insert":"file","proposed":"Answer within thirty days, and file the answer.","rivals":0}]}`,
        `{"type":"notice","sponsor":"Rapporteur","amendment":"P","status":"undecided"}`,
        `{"type":"notice","sponsor":"Government","amendment":"G","status":"undecided"}`,
      ]
  })
}

test "nobody may file on a closed passage" {
  with_sitting(bill: plain_bill + "4. It binds the Crown.\n", rules: late_rules, () => {
    (exit_code, reports) = sit(command, [
      `{"type":"amendment","id":"A","sponsor":"Rossi","passage":2,"strike":"thirty","insert":"ten"}`,
      `{"type":"check","amendment":"A","result":"passed"}`,
      `{"type":"cutoff","passage":2}`,
      `{"type":"vote","amendment":"A","result":"rejected"}`,
      `{"type":"amendment","id":"G","sponsor":"Government","passage":2,"strike":"thirty","insert":"twenty"}`,
      `{"type":"cutoff","passage":3}`,
      `{"type":"amendment","id":"H","sponsor":"Government","passage":3,"strike":"2030","insert":"2035"}`,
      `{"type":"keep","passage":4,"whole":true}`,
      `{"type":"amendment","id":"P","sponsor":"Rapporteur","passage":4,"insert":"Always.","after":"Crown."}`,
    ])

    expect exit_code == 0
    expect reports == [
      `{"type":"bill","passages":[{"number":2,"stage":"open","version":0,"text":"Answer within thirty days, and publish the answer."},{"number":3,"stage":"open","version":0,"text":"This Act expires in 2030."},{"number":4,"stage":"open","version":0,"text":"It binds the Crown."}]}`,
      `{"type":"list","being_checked":0,"waiting_for":[],"votes":[]}`,
      `{"type":"notice","sponsor":"Rossi","amendment":"A","status":"received"}`,
      `{"type":"notice","sponsor":"Rossi","amendment":"A","status":"passed_check"}`,
      `{"type":"notice","sponsor":"Rossi","amendment":"A","status":"rejected","vote_on":"A"}`,
      `{"type":"notice","sponsor":"Government","amendment":"G","status":"refused","reason":"it was filed after the cutoff"}`,
      `{"type":"notice","sponsor":"Government","amendment":"H","status":"refused","reason":"it was filed after the cutoff"}`,
      `{"type":"notice","sponsor":"Rapporteur","amendment":"P","status":"refused","reason":"it was filed after the cutoff"}`,
      `{"type":"bill","passages":[{"number":2,"stage":"closed","version":0,"text":"Answer within thirty days, and publish the answer."},{"number":3,"stage":"closed","version":0,"text":"This Act expires in 2030."},{"number":4,"stage":"closed","version":0,"text":"It binds the Crown.","kept":[{"at":1,"words":"It binds the Crown."}]}]}`,
    ]
  })
}

test "a late filing is refused for the usual reasons, in the usual order" {
  with_sitting(rules: late_rules, () => {
    (exit_code, reports) = sit(command, [
      `{"type":"amendment","id":"A","sponsor":"Rossi","passage":2,"strike":"thirty","insert":"ten"}`,
      `{"type":"check","amendment":"A","result":"passed"}`,
      `{"type":"cutoff","passage":2}`,
      `{"type":"keep","passage":2,"words":"publish"}`,
      `{"type":"amendment","id":"G1","sponsor":"Government","passage":2,"version":1,"strike":"thirty","insert":"twenty"}`,
      `{"type":"amendment","id":"C","sponsor":"Conti","passage":2,"version":1,"strike":"thirty","insert":"twenty"}`,
      `{"type":"amendment","id":"G2","sponsor":"Government","passage":2,"strike":"days","insert":"days"}`,
      `{"type":"amendment","id":"G3","sponsor":"Government","passage":2,"strike":"weeks","insert":"days"}`,
      `{"type":"amendment","id":"G4","sponsor":"Government","passage":2,"strike":"publish","insert":"file"}`,
      `{"type":"amendment","id":"G5","sponsor":"Government","passage":2,"version":0,"strike":"days","insert":"weeks"}`,
      `{"type":"check","amendment":"G5","result":"passed"}`,
    ])

    expect exit_code == 0
    expect reports
      == opening + [
        `{"type":"notice","sponsor":"Rossi","amendment":"A","status":"received"}`,
        `{"type":"notice","sponsor":"Rossi","amendment":"A","status":"passed_check"}`,
        `{"type":"notice","sponsor":"Government","amendment":"G1","status":"refused","reason":"the passage is at version 0"}`,
        `{"type":"notice","sponsor":"Conti","amendment":"C","status":"refused","reason":"it was filed after the cutoff"}`,
        `{"type":"notice","sponsor":"Government","amendment":"G2","status":"refused","reason":"it would change nothing"}`,
        `{"type":"notice","sponsor":"Government","amendment":"G3","status":"refused","reason":"the quoted words aren't in the passage as it stands"}`,
        `{"type":"notice","sponsor":"Government","amendment":"G4","status":"refused","reason":"it would change words that the chamber has kept"}`,
        `{"type":"notice","sponsor":"Government","amendment":"G5","status":"received"}`,
        `{"type":"notice","sponsor":"Government","amendment":"G5","status":"passed_check"}`,
        `{"type":"bill","passages":[{"number":2,"stage":"closing","version":0,"text":"Answer within thirty days, and publish the answer.","kept":[{"at":7,"words":"publish"}]},{"number":3,"stage":"open","version":0,"text":"This Act expires in 2030."}]}`,
        `{"type":"list","being_checked":0,"waiting_for":[],"votes":[{"amendment":"G5","sponsor":"Government","identical":[],"passage":2,"strike":"days","insert":"weeks","proposed":"Answer within thirty weeks, and publish the answer.","rivals":0},{"amendment":"A","sponsor":"Rossi","identical":[],"passage":2,"strike":"thirty","insert":"ten","proposed":"Answer within ten days, and publish the answer.","rivals":0}]}`,
        `{"type":"notice","sponsor":"Rossi","amendment":"A","status":"undecided"}`,
        `{"type":"notice","sponsor":"Government","amendment":"G5","status":"undecided"}`,
      ]
  })
}

test "a late filing that's being checked holds a vote, and bars a whole keep" {
  with_sitting(rules: late_rules, () => {
    (exit_code, reports) = sit(command, [
      `{"type":"amendment","id":"A","sponsor":"Rossi","passage":2,"strike":"thirty","insert":"ten"}`,
      `{"type":"check","amendment":"A","result":"passed"}`,
      `{"type":"amendment","id":"X","sponsor":"Bruno","passage":3,"strike":"2030","insert":"2035"}`,
      `{"type":"check","amendment":"X","result":"passed"}`,
      `{"type":"cutoff","passage":2}`,
      `{"type":"amendment","id":"G","sponsor":"Government","passage":2,"strike":"publish","insert":"file"}`,
      `{"type":"keep","passage":2,"whole":true}`,
    ])

    expect exit_code == 1
    expect reports
      == opening + [
        `{"type":"notice","sponsor":"Rossi","amendment":"A","status":"received"}`,
        `{"type":"notice","sponsor":"Rossi","amendment":"A","status":"passed_check"}`,
        `{"type":"notice","sponsor":"Bruno","amendment":"X","status":"received"}`,
        `{"type":"notice","sponsor":"Bruno","amendment":"X","status":"passed_check"}`,
        `{"type":"notice","sponsor":"Government","amendment":"G","status":"received"}`,
        `{"type":"bad_line","line":7,"reason":"an amendment to the passage is being checked"}`,
        `{"type":"bill","passages":[{"number":2,"stage":"closing","version":0,"text":"Answer within thirty days, and publish the answer."},{"number":3,"stage":"open","version":0,"text":"This Act expires in 2030."}]}`,
        `{"type":"list","being_checked":1,"waiting_for":[{"amendment":"G","passage":2}],"votes":[{"amendment":"X","sponsor":"Bruno","identical":[],"passage":3,"strike":"2030","insert":"2035","proposed":"This Act expires in 2035.","rivals":0}]}`,
        `{"type":"notice","sponsor":"Government","amendment":"G","status":"check_delayed"}`,
        `{"type":"notice","sponsor":"Rossi","amendment":"A","status":"undecided"}`,
        `{"type":"notice","sponsor":"Bruno","amendment":"X","status":"undecided"}`,
        `{"type":"notice","sponsor":"Government","amendment":"G","status":"undecided"}`,
      ]
  })
}

test "a late filing is ranked and grouped like any other" {
  rules =
    `{"list_size":3,"order":["passage","position"],"may_file_late":["Government","Rapporteur"]}`
  with_sitting(rules: rules, () => {
    (exit_code, reports) = sit(command, [
      `{"type":"amendment","id":"A","sponsor":"Rossi","passage":2,"strike":"thirty","insert":"ten"}`,
      `{"type":"check","amendment":"A","result":"passed"}`,
      `{"type":"cutoff","passage":2}`,
      `{"type":"amendment","id":"G","sponsor":"Government","passage":2,"strike":"thirty","insert":"twenty"}`,
      `{"type":"amendment","id":"P","sponsor":"Rapporteur","passage":2,"strike":"thirty days","insert":"ten days"}`,
      `{"type":"check","amendment":"G","result":"passed"}`,
      `{"type":"check","amendment":"P","result":"passed"}`,
    ])

    expect exit_code == 0
    expect reports
      == opening + [
        `{"type":"notice","sponsor":"Rossi","amendment":"A","status":"received"}`,
        `{"type":"notice","sponsor":"Rossi","amendment":"A","status":"passed_check"}`,
        `{"type":"notice","sponsor":"Government","amendment":"G","status":"received"}`,
        `{"type":"notice","sponsor":"Rapporteur","amendment":"P","status":"received"}`,
        `{"type":"notice","sponsor":"Government","amendment":"G","status":"passed_check"}`,
        `{"type":"notice","sponsor":"Rapporteur","amendment":"P","status":"passed_check"}`,
        `{"type":"bill","passages":[{"number":2,"stage":"closing","version":0,"text":"Answer within thirty days, and publish the answer."},{"number":3,"stage":"open","version":0,"text":"This Act expires in 2030."}]}`,
        `{"type":"list","being_checked":0,"waiting_for":[],"votes":[{"amendment":"A","sponsor":"Rossi","identical":["P"],"passage":2,"strike":"thirty","insert":"ten","proposed":"Answer within ten days, and publish the answer.","rivals":1},{"amendment":"G","sponsor":"Government","identical":[],"passage":2,"strike":"thirty","insert":"twenty","proposed":"Answer within twenty days, and publish the answer.","rivals":2}]}`,
        `{"type":"notice","sponsor":"Rossi","amendment":"A","status":"undecided"}`,
        `{"type":"notice","sponsor":"Government","amendment":"G","status":"undecided"}`,
        `{"type":"notice","sponsor":"Rapporteur","amendment":"P","status":"undecided"}`,
      ]
  })
}

test "with an empty may_file_late, nobody may" {
  rules =
    `{"list_size":3,"order":["passage",{"sponsor":["Government"]},"position"],"may_file_late":[]}`
  with_sitting(rules: rules, () => {
    (exit_code, reports) = sit(command, [
      `{"type":"amendment","id":"A","sponsor":"Rossi","passage":2,"strike":"thirty","insert":"ten"}`,
      `{"type":"check","amendment":"A","result":"passed"}`,
      `{"type":"cutoff","passage":2}`,
      `{"type":"amendment","id":"G","sponsor":"Government","passage":2,"strike":"thirty","insert":"twenty"}`,
      `{"type":"amendment","id":"H","sponsor":"Government","passage":3,"strike":"2030","insert":"2035"}`,
      `{"type":"check","amendment":"H","result":"passed"}`,
    ])

    expect exit_code == 0
    expect reports
      == opening + [
        `{"type":"notice","sponsor":"Rossi","amendment":"A","status":"received"}`,
        `{"type":"notice","sponsor":"Rossi","amendment":"A","status":"passed_check"}`,
        `{"type":"notice","sponsor":"Government","amendment":"G","status":"refused","reason":"it was filed after the cutoff"}`,
        `{"type":"notice","sponsor":"Government","amendment":"H","status":"received"}`,
        `{"type":"notice","sponsor":"Government","amendment":"H","status":"passed_check"}`,
        `{"type":"bill","passages":[{"number":2,"stage":"closing","version":0,"text":"Answer within thirty days, and publish the answer."},{"number":3,"stage":"open","version":0,"text":"This Act expires in 2030."}]}`,
        `{"type":"list","being_checked":0,"waiting_for":[],"votes":[{"amendment":"A","sponsor":"Rossi","identical":[],"passage":2,"strike":"thirty","insert":"ten","proposed":"Answer within ten days, and publish the answer.","rivals":0},{"amendment":"H","sponsor":"Government","identical":[],"passage":3,"strike":"2030","insert":"2035","proposed":"This Act expires in 2035.","rivals":0}]}`,
        `{"type":"notice","sponsor":"Rossi","amendment":"A","status":"undecided"}`,
        `{"type":"notice","sponsor":"Government","amendment":"H","status":"undecided"}`,
      ]
  })
}

test "a may_file_late that isn't a list stops the desk from starting" {
  rules = `{"list_size":3,"order":["passage"],"may_file_late":"Government"}`
  with_sitting(rules: rules, () => {
    result = run_command(command)
    expect result.exit_code == 2 and result.stdout == "" and result.stderr.contains("may_file_late")
  })
}
