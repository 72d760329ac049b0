import keys
import server/scenarios
import ./district {
  add_elm, add_oak, add_person, claim_periods, confirmed_count, declare_holiday, with_server,
}

with scenarios
with Keys, keys.KeyChecks = district.fake_keys()

const friday: Str = "2027-02-12"

test "only the school's secretary decides, and then the entry can't be withdrawn" {
  with_server(() => {
    (oak, elm, ann) = (add_oak(), add_elm(), add_person("ann", :substitute))
    ids = claim_periods(ann, oak.teacher, friday, [1, 2])
    expect ann.confirm(ids).status() == 403 and oak.teacher.confirm(ids).status() == 403
    expect elm.secretary.confirm(ids).status() == 404 and elm.secretary.reject(ids).status() == 404
    expect oak.secretary.confirm(ids).status() == 204 and oak.secretary.confirm(ids).status() == 204
    expect confirmed_count() == 2
    expect ann.client.delete("/entries/{ids[0]}").text_at("code") == "decided"
  })
}

test "a period goes to a second substitute only once the first is rejected" {
  with_server(() => {
    (oak, ann, bo) = (add_oak(), add_person("ann", :substitute), add_person("bo", :substitute))
    anns = claim_periods(ann, oak.teacher, friday, [2, 3])
    bos = claim_periods(bo, oak.teacher, friday, [1, 2])
    expect oak.secretary.confirm(anns + bos).text_at("code") == "period_taken"
    expect confirmed_count() == 0

    expect oak.secretary.confirm(anns).status() == 204
    expect oak.secretary.confirm(bos).text_at("code") == "period_taken"
    expect oak.secretary.reject(anns[..1]).status() == 204
    expect oak.secretary.confirm(bos).status() == 204
  })
}

test "two schools' periods collide by the clock, and not by their numbers" {
  with_server(() => {
    (oak, elm, ann) = (add_oak(), add_elm(), add_person("ann", :substitute))
    expect oak.secretary.confirm(claim_periods(ann, oak.teacher, friday, [3])).status() == 204
    at_elm = claim_periods(ann, elm.teacher, friday, [1, 2, 3])
    expect elm.secretary.confirm([at_elm[0]]).text_at("code") == "two_places"
    expect elm.secretary.confirm(at_elm[1..]).status() == 204
  })
}

test "confirmed work can't be undone by withdrawing its absence, or by a holiday" {
  with_server(() => {
    (oak, elm, ann) = (add_oak(), add_elm(), add_person("ann", :substitute))
    absence = "/absences/{oak.teacher.report(friday, [1]).int_at("absences.0.id")}"
    ids = claim_periods(ann, oak.teacher, friday, [1])
    expect oak.secretary.confirm(ids).status() == 204
    expect oak.teacher.client.delete(absence).text_at("code") == "work_confirmed"
    expect declare_holiday("2027-02-11", "2027-02-15").text_at("code") == "work_confirmed"
    expect declare_holiday(friday, friday, oak.id).text_at("code") == "work_confirmed"
    expect declare_holiday(friday, friday, elm.id).status() == 201

    expect oak.secretary.reject(ids).status() == 204
    expect oak.teacher.client.delete(absence).status() == 204
    expect declare_holiday(friday, friday).status() == 201
    expect oak.secretary.confirm(ids).text_at("code") == "no_school"
  })
}
