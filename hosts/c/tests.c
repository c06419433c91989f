// Tests the library through its C interface.
#undef NDEBUG
#include <assert.h>
#include <stdio.h>
#include <string.h>

#include "literals.h"

#define EXPECT_LEVELS(model, stock, ...) \
  assert(has_levels(model, STR(stock), (stockflow_IntList)LIST(int64_t, __VA_ARGS__)))

static bool has_levels(const stockflow_Model *model, stockflow_Str stock, stockflow_IntList expected) {
  stockflow_IntListOrProblem levels = stockflow_Model_levels(model, stock, 0);
  assert(levels.kind == stockflow_IntListOrProblem_ok);
  bool same = levels.ok.size == expected.size &&
              memcmp(levels.ok.data, expected.data, expected.size * sizeof(int64_t)) == 0;
  stockflow_drop_IntList(&levels.ok);
  return same;
}

static bool has_message(const stockflow_Problem *problem, const char *expected) {
  stockflow_Text message = stockflow_message(problem);
  bool same = message.size == strlen(expected) && memcmp(message.data, expected, message.size) == 0;
  stockflow_drop_Text(&message);
  return same;
}

static stockflow_Model build(const stockflow_Definition *definition) {
  stockflow_ModelOrProblem built = stockflow_Model_new(definition);
  assert(built.kind == stockflow_ModelOrProblem_ok);
  return built.ok;
}

static void run(stockflow_Model *model) {
  assert(stockflow_Model_run(model).kind == stockflow_NothingOrProblem_ok);
}

static void set_input(stockflow_Model *model, stockflow_Str input, int64_t period, double value) {
  stockflow_F64Slice values = {.data = &value, .size = 1};
  assert(stockflow_Model_set_input(model, input, period, values).kind == stockflow_NothingOrProblem_ok);
}

static const stockflow_StockList stocks = LIST(stockflow_Stock,
    {.name = TEXT("lake"), .initial = 25}, {.name = TEXT("town")}, {.name = TEXT("farm")});

static const stockflow_Flow taps = {
    .name = TEXT("taps"), .source = TEXT("lake"), .target = TEXT("town"),
    .rate = FORMULA(NUMBER(4)), .priority = 1};

static const stockflow_Flow canal = {
    .name = TEXT("canal"), .source = TEXT("lake"), .target = TEXT("farm"),
    .rate = FORMULA(NUMBER(6)), .priority = 2};

static void test_rationing(stockflow_Flow first, stockflow_Flow second) {
  stockflow_Model model = build(&(stockflow_Definition){
      .periods = 4, .stocks = stocks, .flows = LIST(stockflow_Flow, first, second)});
  run(&model);
  EXPECT_LEVELS(&model, "lake", 15, 5, 0, 0);
  EXPECT_LEVELS(&model, "town", 4, 8, 12, 12);
  EXPECT_LEVELS(&model, "farm", 6, 12, 13, 13);

  stockflow_ShortfallListOrProblem held = stockflow_Model_held_back(&model, STR("canal"), 0);
  assert(held.kind == stockflow_ShortfallListOrProblem_ok && held.ok.size == 2);
  assert(held.ok.data[0].period == 2 && held.ok.data[0].units == 5);
  assert(held.ok.data[1].period == 3 && held.ok.data[1].units == 6);
  stockflow_drop_ShortfallList(&held.ok);
  stockflow_drop_Model(&model);
}

static void test_feedback_through_a_curve_and_a_delay(void) {
  stockflow_Flow barge = canal;
  barge.rate = (stockflow_TermList)FORMULA(LEVEL("lake"), NUMBER(5), APPLY(subtract), LOOKUP("load"));
  barge.delay = 1;
  barge.under_way = (stockflow_IntList)LIST(int64_t, 3);
  stockflow_Curve load = {
      .name = TEXT("load"), .points = LIST(stockflow_Point, {.x = 0, .y = 0}, {.x = 16, .y = 8})};
  stockflow_Model model = build(&(stockflow_Definition){
      .periods = 3, .stocks = stocks, .flows = LIST(stockflow_Flow, barge),
      .curves = LIST(stockflow_Curve, load)});
  run(&model);
  EXPECT_LEVELS(&model, "lake", 17, 11, 8);
  EXPECT_LEVELS(&model, "farm", 3, 11, 17);

  stockflow_FlowPeriodListOrProblem rows = stockflow_Model_flow(&model, STR("canal"), 2);
  assert(rows.kind == stockflow_FlowPeriodListOrProblem_ok && rows.ok.size == 1);
  stockflow_FlowPeriod last = rows.ok.data[0];
  assert(last.requested == 3 && last.sent == 3 && last.arrived == 6 && last.in_transit == 3);
  stockflow_drop_FlowPeriodList(&rows.ok);
  stockflow_drop_Model(&model);
}

static void test_a_formula_that_looks_back(void) {
  // IF(period, what taps last sent + the town's level two periods ago, 1)
  stockflow_Flow growing = taps;
  growing.rate = (stockflow_TermList)FORMULA(
      {.kind = stockflow_Term_period},
      {.kind = stockflow_Term_last_sent, .last_sent = TEXT("taps")},
      {.kind = stockflow_Term_earlier_level,
       .earlier_level = {.stock = TEXT("town"), .periods_ago = 2}},
      APPLY(add), NUMBER(1), {.kind = stockflow_Term_choose});
  stockflow_Model model = build(&(stockflow_Definition){
      .periods = 9, .stocks = stocks, .flows = LIST(stockflow_Flow, growing)});
  assert(stockflow_Model_run_until(&model, 5).kind == stockflow_NothingOrProblem_ok);
  EXPECT_LEVELS(&model, "town", 1, 2, 3, 5, 9);
  stockflow_drop_Model(&model);
}

static void test_an_edit_recomputes_from_its_period(void) {
  stockflow_Flow metered = taps;
  metered.rate = (stockflow_TermList)FORMULA(NUMBER(12), INPUT("price"), APPLY(divide));
  stockflow_Input price = {.name = TEXT("price"), .values = LIST(double, 3, 3, 3, 3)};
  stockflow_Model model = build(&(stockflow_Definition){
      .periods = 4, .stocks = stocks, .flows = LIST(stockflow_Flow, metered),
      .inputs = LIST(stockflow_Input, price)});
  run(&model);
  EXPECT_LEVELS(&model, "lake", 21, 17, 13, 9);

  set_input(&model, STR("price"), 2, 0);
  stockflow_NothingOrProblem ran = stockflow_Model_run(&model);
  assert(ran.kind == stockflow_NothingOrProblem_failed);
  assert(ran.failed.kind == stockflow_Problem_bad_rate && ran.failed.bad_rate.period == 2);
  assert(has_message(&ran.failed, "the rate of 'taps' is undefined or too large in period 2"));
  stockflow_drop_Problem(&ran.failed);
  EXPECT_LEVELS(&model, "lake", 21, 17);

  set_input(&model, STR("price"), 2, 1);
  assert(stockflow_Model_computed(&model) == 2 && price.values.data[2] == 3);
  run(&model);
  EXPECT_LEVELS(&model, "lake", 21, 17, 5, 1);
  stockflow_drop_Model(&model);
}

static void test_a_bad_shift_is_explained_and_mended(void) {
  stockflow_Flow barge = canal;
  barge.delay = 1;
  barge.shift = (stockflow_TextOrNone)SHIFT("tide");
  stockflow_Model model = build(&(stockflow_Definition){
      .periods = 3, .stocks = stocks, .flows = LIST(stockflow_Flow, barge),
      .inputs = LIST(stockflow_Input, {.name = TEXT("tide"), .values = LIST(double, 0, -2, 1e300)})});
  stockflow_NothingOrProblem ran = stockflow_Model_run(&model);
  assert(ran.kind == stockflow_NothingOrProblem_failed);
  assert(ran.failed.kind == stockflow_Problem_bad_shift && ran.failed.bad_shift.period == 1);
  assert(has_message(&ran.failed,
      "the delay of 'canal', with its shift, is negative or isn't whole in period 1"));
  stockflow_drop_Problem(&ran.failed);
  EXPECT_LEVELS(&model, "farm", 0);

  set_input(&model, STR("tide"), 1, -1);
  run(&model);
  EXPECT_LEVELS(&model, "farm", 0, 12, 12);
  stockflow_drop_Model(&model);
}

static void test_a_bad_definition_is_explained(void) {
  stockflow_ModelOrProblem built = stockflow_Model_new(&(stockflow_Definition){
      .periods = 4, .stocks = stocks, .flows = LIST(stockflow_Flow, taps, taps)});
  assert(built.kind == stockflow_ModelOrProblem_failed);
  assert(built.failed.kind == stockflow_Problem_duplicate_name);
  assert(has_message(&built.failed, "'taps' is declared twice"));
  stockflow_drop_Problem(&built.failed);
}

static void test_the_definition_is_copied(void) {
  char name[] = "jar";
  stockflow_Stock jar = {.name = TEXT(name), .initial = 7};
  stockflow_Model model =
      build(&(stockflow_Definition){.periods = 1, .stocks = {.data = &jar, .size = 1}});
  name[0] = 'c';
  jar.initial = 0;
  run(&model);
  EXPECT_LEVELS(&model, "jar", 7);
  stockflow_drop_Model(&model);
}

static void test_the_host_survives_a_model_that_is_too_large(void) {
  static stockflow_Heap heap = {.limit = 1 << 20};
  static stockflow_ModelOrProblem built;
  stockflow_Definition definition = {.periods = INT64_MAX, .stocks = stocks};
  assert(stockflow_TRY(&heap, built = stockflow_Model_new(&definition)) == stockflow_RETURNED);
  assert(built.kind == stockflow_ModelOrProblem_ok);
  assert(stockflow_TRY(&heap, stockflow_Model_run(&built.ok)) == stockflow_OUT_OF_MEMORY);
  assert(stockflow_TRY(&heap, stockflow_Model_computed(&built.ok)) == stockflow_HEAP_LOST);
}

static void test_a_model_is_built_run_and_freed_with_one_heap(void) {
  static stockflow_Heap heap = {.limit = 1 << 20};
  static stockflow_ModelOrProblem built;
  stockflow_Definition definition = {.periods = 100, .stocks = stocks};
  assert(stockflow_TRY(&heap, built = stockflow_Model_new(&definition)) == stockflow_RETURNED);
  assert(built.kind == stockflow_ModelOrProblem_ok);
  assert(stockflow_TRY(&heap, stockflow_Model_run(&built.ok)) == stockflow_RETURNED);
  assert(stockflow_Model_computed(&built.ok) == 100);
  assert(stockflow_TRY(&heap, stockflow_drop_Model(&built.ok)) == stockflow_RETURNED);
}

static void test_the_host_survives_a_name_that_is_not_utf8(void) {
  stockflow_Definition latin1 = {.stocks = LIST(stockflow_Stock, {.name = TEXT("caf\xe9")})};
  assert(stockflow_TRY(NULL, stockflow_Model_new(&latin1)) == stockflow_PANICKED);
}

static stockflow_TryStatus try_reading(const stockflow_Model *model, stockflow_Str stock) {
  return stockflow_TRY(NULL, stockflow_Model_levels(model, stock, 0));
}

static void test_a_model_with_no_heap_survives_a_read_of_such_a_name(void) {
  stockflow_Model model = build(&(stockflow_Definition){.periods = 1, .stocks = stocks});
  assert(try_reading(&model, STR("caf\xe9")) == stockflow_PANICKED);
  run(&model);
  EXPECT_LEVELS(&model, "lake", 25);
  stockflow_drop_Model(&model);
}

int main(void) {
  test_rationing(taps, canal);
  test_rationing(canal, taps);
  test_feedback_through_a_curve_and_a_delay();
  test_a_formula_that_looks_back();
  test_an_edit_recomputes_from_its_period();
  test_a_bad_shift_is_explained_and_mended();
  test_a_bad_definition_is_explained();
  test_the_definition_is_copied();
  test_the_host_survives_a_model_that_is_too_large();
  test_a_model_is_built_run_and_freed_with_one_heap();
  test_the_host_survives_a_name_that_is_not_utf8();
  test_a_model_with_no_heap_survives_a_read_of_such_a_name();
  puts("The C tests passed.");
}
