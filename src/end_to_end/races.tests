// Two commands at once.
import server/scenarios { check_concurrent, write_file }
import ../main { with_tool }
import ./commands { Action, check_at_once, fill_store, writers, writers_and_query }

test "two commands at once act as if one ran after the other" with scenarios {
  set_time_limit(120s)
  first = each(writers_and_query)
  second = each(writers_and_query)
  with_tool(() => {
    fill_store()
    check_at_once(first, second, reads: ["query db"])
  })
}

test "two writes that both make the store are both kept" with scenarios {
  with_tool(() => {
    check_concurrent(
      "write db",
      "write db",
      reads: ["query db"],
      first_input: "a=1 1 1\n",
      second_input: "a=2 2 2\n",
    )
  })
}

test "a summary and a writer at once act as if one ran after the other" with scenarios {
  set_time_limit(120s)
  writer = each(writers)
  (first, second) = each((Action.summarize, writer), (writer, Action.summarize))
  with_tool(() => {
    fill_store()
    check_at_once(first, second, reads: ["query db"])
  })
}

test "a discard and another command at once act as if one ran after the other" with scenarios {
  set_time_limit(120s)
  discard = each(Action.discard_block, :discard_log)
  other = each(Action.write_and_upkeep, :query_after_zero, :discard_block)
  (first, second) = each((discard, other), (other, discard))
  with_tool(() => {
    fill_store()
    write_file("db/2.block", "junk")
    if discard is :discard_log { write_file("db/7.log", "junk") }
    check_at_once(first, second, reads: ["status db", "query db"])
  })
}
