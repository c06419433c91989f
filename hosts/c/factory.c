// Times many recipes that each lack a stock of their own, and checks what they make:
// factory RECIPES PERIODS PRIORITIES
#include "timing.h"

enum { RATE = 10000 };

static size_t count, periods, priorities;

// Recipe n, its stock and its leg from that stock are all named by the number, which starts at 1.
static stockflow_Text *names;

static stockflow_Model build(void) {
  stockflow_Stock *stocks = calloc(count + 3, sizeof *stocks);
  stockflow_Flow *flows = calloc(count, sizeof *flows);
  stockflow_Term *supplies = calloc(count, sizeof *supplies);
  stockflow_Leg (*legs)[2] = calloc(count, sizeof *legs);
  stockflow_Recipe *recipes = calloc(count, sizeof *recipes);
  assert(stocks && flows && supplies && legs && recipes);
  stockflow_Text *shared_names = numbered_names("shared ", count + 1);
  stockflow_Text *supply_names = numbered_names("supply ", count + 1);

  stockflow_Text shared = TEXT("shared"), well = TEXT("well"), sink = TEXT("sink");
  stocks[count] = (stockflow_Stock){.name = shared, .initial = 1000000000000};
  stocks[count + 1] = (stockflow_Stock){.name = well, .may_go_negative = true};
  stocks[count + 2] = (stockflow_Stock){.name = sink};

  stockflow_TermList rate = FORMULA(NUMBER(RATE));
  for (size_t i = 0; i < count; i++) {
    size_t n = i + 1;
    stockflow_Text own = names[n];
    stocks[i] = (stockflow_Stock){.name = own, .initial = n};
    supplies[i] = (stockflow_Term)NUMBER(n);
    flows[i] = (stockflow_Flow){
        .name = supply_names[n], .source = well, .target = own,
        .rate = {.data = &supplies[i], .size = 1}};
    legs[i][0] = (stockflow_Leg){.name = own, .source = own, .target = sink, .units = 1};
    legs[i][1] = (stockflow_Leg){
        .name = shared_names[n], .source = shared, .target = sink, .units = 1};
    recipes[i] = (stockflow_Recipe){
        .name = own, .rate = rate, .priority = i % priorities, .legs = {.data = legs[i], .size = 2}};
  }

  stockflow_ModelOrProblem built = stockflow_Model_new(&(stockflow_Definition){
      .periods = periods,
      .stocks = {.data = stocks, .size = count + 3},
      .flows = {.data = flows, .size = count},
      .recipes = {.data = recipes, .size = count}});
  assert(built.kind == stockflow_ModelOrProblem_ok);
  free(stocks);
  free(flows);
  free(supplies);
  free(legs);
  free(recipes);
  free(shared_names);
  free(supply_names);
  return built.ok;
}

static void check_recipe(const stockflow_Model *model, int64_t n) {
  stockflow_Str name = borrowed(names[n]);
  stockflow_RecipePeriodListOrProblem rows = stockflow_Model_recipe(model, name, 0);
  stockflow_RecipeShortfallListOrProblem held = stockflow_Model_recipe_held_back(model, name, 0);
  assert(rows.kind == stockflow_RecipePeriodListOrProblem_ok && rows.ok.size == periods);
  assert(held.kind == stockflow_RecipeShortfallListOrProblem_ok && held.ok.size == periods);
  for (size_t period = 0; period < periods; period++) {
    assert(rows.ok.data[period].made == n && held.ok.data[period].batches == RATE - n);
    stockflow_TextList bottlenecks = held.ok.data[period].bottlenecks;
    assert(bottlenecks.size == 1 && bottlenecks.data[0].size == name.size);
    assert(memcmp(bottlenecks.data[0].data, name.data, name.size) == 0);
  }
  stockflow_drop_RecipePeriodList(&rows.ok);
  stockflow_drop_RecipeShortfallList(&held.ok);
}

int main(int argc, char **argv) {
  if (argc != 4 || atol(argv[1]) < 1 || atol(argv[1]) >= RATE || atol(argv[2]) < 1 || atol(argv[3]) < 1) {
    fputs("usage: factory RECIPES PERIODS PRIORITIES, with fewer than 10000 recipes\n", stderr);
    return 2;
  }
  count = atol(argv[1]);
  periods = atol(argv[2]);
  priorities = atol(argv[3]);
  names = numbered_names("", count + 1);

  stockflow_Model model = build();
  assert(stockflow_Model_run(&model).kind == stockflow_NothingOrProblem_ok);
  assert(end_lap("build and run") < MAX_SECONDS);

  for (size_t n = 1; n <= count; n++) check_recipe(&model, n);
  stockflow_drop_Model(&model);
  free(names);
}
