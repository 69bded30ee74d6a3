// Helpers that go around the server, straight to the scene's database.
import sql
import server/db { Db }
import server/row
import server/test_db

pub fn run_sql(statement: sql.Statement) {
  with db.Pool = db.new_pool(), Db = test_db.of_scene() {
    db.transaction(tx => tx.execute(statement))
  }
}

pub fn stored_words() -> List<Text> {
  test_db.rows("select words from line order by id").filter_map(columns => columns[0])
}

// Searches every table, including any that's added later, and what Postgres has sampled from them.
pub fn places_holding(words: Str) -> List<Text> {
  with db.Pool = db.new_pool(), Db = test_db.of_scene() {
    db.all<Text>("""
      select table_name::text from information_schema.tables
      where (table_schema = current_schema() or table_name like 'pg\\_stats%')
        and strpos(query_to_xml(
          format('select t::text from %I.%I t', table_schema, table_name), false, false, ''
        )::text, {words}) > 0
      order by 1
      """)
  }
}

pub fn rows_in_all_tables() -> Int {
  with db.Pool = db.new_pool(), Db = test_db.of_scene() {
    row.required(db.one<Int>("""
      select sum((xpath('//count/text()', query_to_xml(
        format('select count(*) from %I', table_name), false, false, ''
      )))[1]::text::int)
      from information_schema.tables where table_schema = current_schema()
      """))
  }
}
