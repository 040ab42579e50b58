import keys { FakeKeys }
import server/scenarios
import ./scenes { add_project, add_run, becomes_corrected, join, new_run, observe, with_server }

with scenarios, Keys, KeyChecks = FakeKeys.with_keys([("DATABASE_URL", "".bytes)])

expect cell(100) == "100" and cell(0) == "0" and cell(-0.000000001) == "-0.000000001"

test "a run's results can be had once it's corrected" {
  with_server(() => {
    ann = join("ann")
    project = add_project(ann)
    path = add_run(ann, project, new_run("CESM2", future: [35.1, 15, -0.5, 20]))
    expect ann.get("{path}/corrected.csv").status() == 409
    expect ann.get("{path}/mapping").status() == 409

    _ = observe(ann, project, [40, 8, 21])
    expect becomes_corrected(ann, path)
    sheet = ann.get("{path}/corrected.csv")
    expect sheet.header("content-type") == sheets.content_type
    expect sheet.body.lines() == [
      "date,raw,corrected",
      "2050-01-01,35.1,45.1",
      "2050-01-01,15,14.5",
      "2050-01-01,-0.5,-2.5",
      "2050-01-01,20,21",
    ]

    fitted = ann.get("{path}/mapping")
    expect fitted.int_at("model.size") == 101
    expect fitted.json_at("model.25") == "15.000000000"
    expect fitted.json_at("observed.25") == "14.500000000"
  })
}

test "a long run's mapping has a pair for each training value, and one storm inflates no other day" {
  with_server(() => {
    ann = join("ann")
    project = add_project(ann)
    _ = observe(ann, project, List.filled_by(200, day => F64(day)) + [1000])
    training = List.filled_by(201, day => F64(day))
    path = add_run(ann, project, new_run("CESM2", training: training, future: [199, 199.5]))
    expect becomes_corrected(ann, path)
    expect ann.get("{path}/corrected.csv").body.lines()
      == ["date,raw,corrected", "2050-01-01,199,199", "2050-01-01,199.5,599.5"]

    fitted = ann.get("{path}/mapping")
    expect fitted.int_at("model.size") == 201 and fitted.int_at("observed.size") == 201
    expect fitted.json_at("model.200") == "200.000000000"
    expect fitted.json_at("observed.200") == "1000.000000000"
  })
}

test "tied samples give the same download in any order" {
  with_server(() => {
    ann = join("ann")
    project = add_project(ann)
    _ = observe(ann, project, [0, 1, 2, 3, 4], "a")
    _ = observe(ann, project, [3, 0, 4, 2, 1], "b")
    for (variable, training) in [("a", [0.0, 0, 0, 5, 9]), ("b", [9.0, 0, 5, 0, 0])] {
      path = add_run(ann, project, new_run("CESM2", "ssp245", variable, training, future: [0]))
      expect becomes_corrected(ann, path)
      expect ann.get("{path}/corrected.csv").body == "date,raw,corrected\r\n2050-01-01,0,1\r\n"
    }
  })
}

test "each date stays with its own values, in the order of the upload" {
  with_server(() => {
    ann = join("ann")
    project = add_project(ann)
    _ = observe(ann, project, [8, 21, 40])

    // No column is in order, and a date, a value and a whole row are each repeated.
    dates: List<Text> = [
      "2060-07-04", "2041-02-30", "2070-12-31", "2041-02-30", "2060-07-04", "2050-01-01",
    ]
    values: List<F64> = [15, 35.1, -0.5, 20, 15, 35.1]
    runs = [
      ("A", scenes.series(dates, values)),
      ("B", scenes.series(dates, values.reversed())),
    ].map(((model, future)) => new_run(model).replace(scenes.series_in(2050, [25]), future))
    pushed = scenes.push(ann, project, runs)
    paths = [0, 1].map(at => "{project}/runs/{pushed.text_at("ids.{at}")}")

    expect paths.all(path => becomes_corrected(ann, path))
    expect ann.get("{paths[0]}/corrected.csv").body.lines() == [
      "date,raw,corrected",
      "2060-07-04,15,14.5",
      "2041-02-30,35.1,45.1",
      "2070-12-31,-0.5,-2.5",
      "2041-02-30,20,21",
      "2060-07-04,15,14.5",
      "2050-01-01,35.1,45.1",
    ]

    _ = observe(ann, project, [11, 21, 31])
    expect becomes_corrected(ann, paths[1])
    expect ann.get("{paths[1]}/corrected.csv").body.lines() == [
      "date,raw,corrected",
      "2060-07-04,35.1,36.1",
      "2041-02-30,15,16",
      "2070-12-31,20,21",
      "2041-02-30,-0.5,0.5",
      "2060-07-04,35.1,36.1",
      "2050-01-01,15,16",
    ]
  })
}

test "a date has a year of four digits, from 0000 to 9999, and is downloaded as it was sent" {
  with_server(() => {
    ann = join("ann")
    project = scenes.add_project_for(ann, 850, 879)
    past: List<Text> = ["0850-01-01", "0850-01-01", "0850-01-01"]
    expect ann.put("{project}/observations/tas", scenes.series(past, [8, 21, 40])).status() == 204

    future = scenes.series(["0999-02-30", "0000-01-01", "9999-12-31"], [15, 35, 20])
    run = scenes.run_of("CESM2", scenes.series(past, [10, 20, 30]), future)
    path = add_run(ann, project, run.replace("2041", "0").replace("2070", "9999"))
    expect becomes_corrected(ann, path)
    expect ann.get("{path}/corrected.csv").body.lines()[1..]
      == ["0999-02-30,15,14.5", "0000-01-01,35,45", "9999-12-31,20,21"]

    for bad in [`"850-01-01"`, `"0850-01-01T00:00:00"`, "18500101"] {
      body = `{"dates":["0850-01-01",BAD,"0850-01-01"],"values":[8,21,40]}`.replace("BAD", bad)
      refused = ann.put("{project}/observations/tas", body)
      expect refused.status() == 400 and refused.text_at("field") == "dates[1]"
    }
  })
}

test "rainfall can go below zero, and a model that's too dry can lose its dry days" {
  with_server(() => {
    ann = join("ann")
    project = add_project(ann)
    _ = observe(ann, project, [0, 5, 10])
    wet = add_run(ann, project, new_run("wet", training: [1, 5, 10], future: [0]))
    expect becomes_corrected(ann, wet)
    expect ann.get("{wet}/corrected.csv").body.lines()[1] == "2050-01-01,0,-1"

    _ = observe(ann, project, [0, 1, 2, 3, 4, 5, 6, 7, 8, 9])
    training: List<F64> = [0, 0, 0, 0, 0, 0, 0, 0, 5, 9]
    dry = add_run(ann, project, new_run("dry", training: training, future: [0]))
    expect becomes_corrected(ann, dry)
    expect ann.get("{dry}/corrected.csv").body.lines()[1] == "2050-01-01,0,3.42"
  })
}
