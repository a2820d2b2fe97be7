// Uploading a paper's file, and repeating an upload.
import runtime
import tasks
import server/scenarios { becomes_true, count_files_containing, stored_rows, wait }
import ../scenes {
  add_family, add_person, card_json, describe_photo, handover, leave_free, log_in, pdf_of, scan_of,
  turned_photo, with_server,
}

test "a paper gets one file, even when two are sent at once" with scenarios {
  with_server(() => {
    sana = add_person("sana", "caseworker").client
    papers = "{add_family(sana, "Bibi")}/papers"
    file = "{papers}/{sana.post(papers, card_json).text_at("id")}/file"
    expect sana.call_with_bytes("PUT", file, "<html>").status() == 415

    statuses = simulate(only: [], () => {
      tasks.map_index(2, i => sana.call_with_bytes("PUT", file, scan_of("{i}")).status())
    })

    expect statuses.sorted() == [204, 409]
    expect sana.get(file).body == scan_of(if statuses[0] == 204 { "0" } else { "1" })
  })
}

test "a file that's refused isn't kept" with scenarios {
  with_server(() => {
    sana = add_person("sana", "caseworker").client
    papers = "{add_family(sana, "Bibi")}/papers"
    paper = "{papers}/{sana.post(papers, card_json).text_at("id")}"

    // The paper is removed while its scan is still on the way.
    (uploaded, removed) = tasks.all(
      () => sana.with_slow_body(4s).call_with_bytes("PUT", "{paper}/file", scan_of("card")),
      () => {
        wait(2s)
        sana.delete(paper)
      },
    )

    expect removed.status() == 204 and uploaded.status() == 404
    expect becomes_true(1m, () => count_files_containing(scan_of("card")) == 0)
  })
}

test "an upload is done once for its idempotency key" with scenarios {
  with_server(() => {
    sana = add_person("sana", "caseworker").client
    (family, keyed) = (add_family(sana, "Bibi"), sana.with_header("idempotency-key", "k"))
    ((id, file), (_, other_file)) = (describe_photo(sana, family), describe_photo(sana, family))
    statuses = simulate(only: [], () => {
      tasks.map_index(2, _ => keyed.call_with_bytes("PUT", file, turned_photo()).status())
    })

    expect statuses == [204, 204]
    for client in [sana, sana.with_header("idempotency-key", "another")] {
      expect client.call_with_bytes("PUT", file, turned_photo()).text_at("error") == "has_file"
    }

    expect keyed.call_with_bytes("PUT", file, scan_of("bill")).text_at("error") == "key_reused"
    expect keyed.call_with_bytes("PUT", other_file, turned_photo()).text_at("error") == "key_reused"
    expect sana.get(other_file).status() == 404

    expect sana.delete("{family}/papers/{id}").status() == 204
    expect keyed.call_with_bytes("PUT", file, turned_photo()).status() == 204
    expect becomes_true(1m, () => count_files_containing("ICC_PROFILE") == 0)
    expect sana.delete(family).status() == 204
    expect keyed.call_with_bytes("PUT", file, turned_photo()).text_at("error") == "already_done"
  })
}

test "whatever fails, an upload's repeat is confirmed just if its file is the one that's stored"
    with scenarios {
  set_time_limit(5m)
  has_rival = each(false, true)
  with_server(() => {
    admin = log_in("admin")
    (_, file) = describe_photo(admin, add_family(admin, "Bibi"))
    keyed = admin.with_header("idempotency-key", "k")
    _ = simulate(() => keyed.call_with_bytes("PUT", file, scan_of("first")))
    is_beaten = has_rival and admin.call_with_bytes("PUT", file, scan_of("rival")).status() == 204
    expect keyed.call_with_bytes("PUT", file, scan_of("first")).status()
      == if is_beaten { 409 } else { 204 }
    expect admin.get(file).body == scan_of(if is_beaten { "rival" } else { "first" })
  })
}

test "an upload that got 507 is stored when it's repeated after an erasure has made room"
    with scenarios {
  set_time_limit(5m)
  with_server(() => {
    sana = add_person("sana", "caseworker").client
    (family, other) = (add_family(sana, "Bibi"), add_family(sana, "Noor"))
    ((_, file), (_, others_file)) = (describe_photo(sana, family), describe_photo(sana, other))
    expect sana.call_with_bytes("PUT", others_file, pdf_of(12 << 20)).status() == 204

    leave_free(4 << 20)
    (keyed, scan) = (sana.with_header("idempotency-key", "k"), pdf_of(8 << 20))
    expect keyed.call_with_bytes("PUT", file, scan).status() == 507
    expect sana.delete(other).status() == 204
    expect keyed.call_with_bytes("PUT", file, scan_of("bill")).text_at("error") == "key_reused"
    expect keyed.call_with_bytes("PUT", file, scan).status() == 204
    expect sana.get("{family}/papers").json_at("papers.0.has_file") == "true"
    expect sana.get(file).bytes() == scan
  })
}

test "whatever fails, and whichever other family is lost, an upload's repeat stores its file"
    with scenarios {
  set_time_limit(5m)
  (is_erased, is_admin) = (each(false, true), each(false, true))
  with_server(() => {
    (sana, omar) = (add_person("sana", "caseworker").client, add_person("omar", "caseworker"))
    uploader = if is_admin { log_in("admin") } else { sana }
    (_, file) = describe_photo(sana, add_family(sana, "Bibi"))
    (other, keyed) = (add_family(uploader, "Noor"), uploader.with_header("idempotency-key", "k"))
    _ = simulate(() => keyed.call_with_bytes("PUT", file, scan_of("card")))

    had_file = sana.get(file).status() == 200
    lost = if is_erased {
      uploader.delete(other)
    } else {
      uploader.put("{other}/caseworker", handover(omar))
    }

    expect lost.status() == 204
    repeat = keyed.call_with_bytes("PUT", file, scan_of("card"))
    expect if had_file { repeat.text_at("error") == "already_done" } else { repeat.status() == 204 }
    expect sana.get(file).body == scan_of("card")
  })
}

type Sequel = nothing | uploaded | same_file_uploaded | removed | erased

test "a repeat tells a former caseworker only whether their own upload was done" with scenarios {
  (was_done, sequel) = (each(false, true), each(Sequel.all))
  with_server(() => {
    (sana, omar) = (add_person("sana", "caseworker").client, add_person("omar", "caseworker"))
    family = add_family(sana, "Bibi")
    ((paper, file), keyed) =
      (describe_photo(sana, family), sana.with_header("idempotency-key", "k"))
    scan = pdf_of(1 << 20)

    // There's room to begin the upload, but not for its file.
    if not was_done { leave_free(3 << 19) }
    expect keyed.call_with_bytes("PUT", file, scan).status() == if was_done { 204 } else { 507 }
    leave_free(1 << 30)
    expect sana.put("{family}/caseworker", handover(omar)).status() == 204
    match sequel {
      :nothing => {}
      :uploaded => _ = omar.client.call_with_bytes("PUT", file, scan_of("bill"))
      :same_file_uploaded => _ = omar.client.call_with_bytes("PUT", file, scan)
      :removed => expect omar.client.delete("{family}/papers/{paper}").status() == 204
      :erased => expect omar.client.delete(family).status() == 204
    }

    before = omar.client.get("{family}/papers").body
    expect keyed.call_with_bytes("PUT", file, scan).text_at("error")
      == if was_done { "already_done" } else { "not_found" }
    expect omar.client.get("{family}/papers").body == before
  })
}

test "a repeated upload leaves the last room to her, as a first one does" with scenarios {
  with_server(() => {
    admin = log_in("admin")
    (_, file) = describe_photo(admin, add_family(admin, "Bibi"))
    (keyed, scan) = (admin.with_header("idempotency-key", "k"), pdf_of(1 << 20))
    leave_free(3 << 19)
    expect keyed.call_with_bytes("PUT", file, scan).status() == 507
    leave_free(1 << 30)
    for (is_short, status) in [(true, 507), (false, 204), (true, 204)] {
      runtime.simulate_memory_shortage(is_short)
      expect keyed.call_with_bytes("PUT", file, scan).status() == status
    }
  })
}

test "an upload that's never finished is remembered for as long as its key, and then forgotten"
    with scenarios {
  with_server(() => {
    admin = log_in("admin")
    family = add_family(admin, "Bibi")
    leave_free(3 << 19)
    for (key, time, left) in [("a", 0h, 1), ("b", 25h, 2), ("c", 25h, 2)] {
      wait(time)
      (_, file) = describe_photo(admin, family)
      keyed = admin.with_header("idempotency-key", key)
      expect keyed.call_with_bytes("PUT", file, pdf_of(1 << 20)).status() == 507
      expect stored_rows("unfinished_uploads").size == left
    }
  })
}
