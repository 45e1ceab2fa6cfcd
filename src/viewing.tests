import server/scenarios { TestClient }

pub fn content_shown(person: TestClient, id: Str) -> Content {
  person.send(Server.viewing.survey_page(id)).content
}

pub fn ballot_shown(participant: TestClient, id: Str) -> Ballot {
  :ballot(ballot) = content_shown(participant, id) else panic("they aren't shown a ballot")
  ballot
}

pub fn progress_shown(owner: TestClient, id: Str) -> Progress {
  :progress(progress) = content_shown(owner, id) else panic("they aren't shown the progress")
  progress
}

pub fn results_shown(person: TestClient, id: Str) -> Results {
  :results(results) = content_shown(person, id) else panic("they aren't shown the results")
  results
}
