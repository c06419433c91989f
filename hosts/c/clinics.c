// Times small flows and recipes that wait at an empty stock, each with a priority of its own, and
// checks when they're held back: clinics COUNT
#include "timing.h"

enum { PERIODS = 100, FIRST_SHORT = 14, SHORT_PERIODS = 9 };

// There are this many flows, and as many recipes.
static size_t count;

// Each is named by its priority, and so is a recipe's leg. The flows have the even ones.
static stockflow_Text *names;

static stockflow_Model build(void) {
  stockflow_Flow *flows = calloc(count + 1, sizeof *flows);
  stockflow_Leg *legs = calloc(count, sizeof *legs);
  stockflow_Recipe *recipes = calloc(count, sizeof *recipes);
  assert(flows && legs && recipes);

  stockflow_Text depot = TEXT("depot"), sink = TEXT("sink");
  stockflow_TermList rate = FORMULA(NUMBER(0.1));
  for (size_t i = 0; i < count; i++) {
    flows[i] = (stockflow_Flow){
        .name = names[2 * i], .source = depot, .target = sink, .rate = rate, .priority = 2 * i};
    legs[i] = (stockflow_Leg){
        .name = names[2 * i + 1], .source = depot, .target = sink, .units = 1};
    recipes[i] = (stockflow_Recipe){
        .name = legs[i].name, .rate = rate, .priority = 2 * i + 1,
        .legs = {.data = &legs[i], .size = 1}};
  }
  flows[count] = (stockflow_Flow){
      .name = TEXT("shop"), .source = depot, .target = sink, .rate = FORMULA(NUMBER(1)),
      .priority = 2 * count};

  stockflow_ModelOrProblem built = stockflow_Model_new(&(stockflow_Definition){
      .periods = PERIODS,
      .stocks = LIST(stockflow_Stock, {.name = depot}, {.name = sink}),
      .flows = {.data = flows, .size = count + 1},
      .recipes = {.data = recipes, .size = count}});
  assert(built.kind == stockflow_ModelOrProblem_ok);
  free(flows);
  free(legs);
  free(recipes);
  return built.ok;
}

// A recipe is held back whenever its leg is.
static void check_flow(const stockflow_Model *model, size_t n, int64_t still_due) {
  stockflow_Str name = borrowed(names[n]);
  stockflow_FlowPeriodListOrProblem rows = stockflow_Model_flow(model, name, PERIODS - 1);
  stockflow_ShortfallListOrProblem held = stockflow_Model_held_back(model, name, 0);
  assert(rows.kind == stockflow_FlowPeriodListOrProblem_ok && rows.ok.size == 1);
  assert(held.kind == stockflow_ShortfallListOrProblem_ok && held.ok.size == SHORT_PERIODS);
  assert(rows.ok.data[0].still_due == still_due);
  for (int64_t i = 0; i < SHORT_PERIODS; i++) {
    assert(held.ok.data[i].period == FIRST_SHORT + 10 * i && held.ok.data[i].units == 1);
  }
  stockflow_drop_FlowPeriodList(&rows.ok);
  stockflow_drop_ShortfallList(&held.ok);
}

static void check_recipe(const stockflow_Model *model, size_t n) {
  stockflow_Str name = borrowed(names[n]);
  stockflow_RecipePeriodListOrProblem rows = stockflow_Model_recipe(model, name, PERIODS - 1);
  assert(rows.kind == stockflow_RecipePeriodListOrProblem_ok && rows.ok.size == 1);
  assert(rows.ok.data[0].still_due == 1);
  stockflow_drop_RecipePeriodList(&rows.ok);
  check_flow(model, n, 0);
}

int main(int argc, char **argv) {
  if (argc != 2 || atol(argv[1]) < 1) {
    fputs("usage: clinics COUNT\n", stderr);
    return 2;
  }
  count = atol(argv[1]);
  names = numbered_names("", 2 * count);

  stockflow_Model model = build();
  assert(stockflow_Model_run(&model).kind == stockflow_NothingOrProblem_ok);
  assert(end_lap("build and run") < MAX_SECONDS);

  for (size_t i = 0; i < count; i++) {
    check_flow(&model, 2 * i, 1);
    check_recipe(&model, 2 * i + 1);
  }
  stockflow_drop_Model(&model);
  free(names);
}
