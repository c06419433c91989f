// Times a large model in constant shortage, and checks its totals: large STOCKS FLOWS PERIODS
#include "timing.h"

enum { INITIAL = 1000, TERMS = 5 };

static size_t stock_count, flow_count, periods;

// Stocks and flows are named by their numbers.
static stockflow_Text *names;

static stockflow_Model build(void) {
  stockflow_Stock *stocks = calloc(stock_count, sizeof *stocks);
  stockflow_Flow *flows = calloc(flow_count, sizeof *flows);
  stockflow_Term *terms = calloc(flow_count * TERMS, sizeof *terms);
  double *demand = calloc(periods, sizeof *demand);
  assert(stocks && flows && terms && demand);

  for (size_t i = 0; i < periods; i++) demand[i] = (0.8 + i % 7 / 10.0) * stock_count / flow_count;
  for (size_t i = 0; i < stock_count; i++) {
    stocks[i] = (stockflow_Stock){.name = names[i], .initial = INITIAL};
  }
  for (size_t i = 0; i < flow_count; i++) {
    stockflow_Text source = names[i % stock_count];
    stockflow_Term *rate = &terms[i * TERMS];
    rate[0] = (stockflow_Term){.kind = stockflow_Term_level, .level = source};
    rate[1] = (stockflow_Term)INPUT("demand");
    rate[2] = (stockflow_Term)APPLY(multiply);
    rate[3] = (stockflow_Term)NUMBER(rand() % 20);
    rate[4] = (stockflow_Term)APPLY(add);
    flows[i] = (stockflow_Flow){
        .name = names[i], .source = source, .target = names[rand() % stock_count],
        .rate = {.data = rate, .size = TERMS}, .priority = rand() % 2, .delay = rand() % 6};
  }

  stockflow_Input input = {.name = TEXT("demand"), .values = {.data = demand, .size = periods}};
  stockflow_ModelOrProblem built = stockflow_Model_new(&(stockflow_Definition){
      .periods = periods,
      .stocks = {.data = stocks, .size = stock_count},
      .flows = {.data = flows, .size = flow_count},
      .inputs = LIST(stockflow_Input, input)});
  assert(built.kind == stockflow_ModelOrProblem_ok);
  free(stocks);
  free(flows);
  free(terms);
  free(demand);
  return built.ok;
}

static void check_totals(const stockflow_Model *model) {
  int64_t *totals = calloc(periods, sizeof *totals);
  assert(totals);
  for (size_t i = 0; i < stock_count; i++) {
    stockflow_IntListOrProblem levels = stockflow_Model_levels(model, borrowed(names[i]), 0);
    assert(levels.kind == stockflow_IntListOrProblem_ok && levels.ok.size == periods);
    for (size_t period = 0; period < periods; period++) {
      assert(levels.ok.data[period] >= 0);
      totals[period] += levels.ok.data[period];
    }
    stockflow_drop_IntList(&levels.ok);
  }
  for (size_t i = 0; i < flow_count; i++) {
    stockflow_FlowPeriodListOrProblem rows = stockflow_Model_flow(model, borrowed(names[i]), 0);
    assert(rows.kind == stockflow_FlowPeriodListOrProblem_ok && rows.ok.size == periods);
    for (size_t period = 0; period < periods; period++) {
      totals[period] += rows.ok.data[period].in_transit;
    }
    stockflow_drop_FlowPeriodList(&rows.ok);
  }
  for (size_t period = 0; period < periods; period++) {
    assert(totals[period] == (int64_t)stock_count * INITIAL);
  }
  free(totals);
}

int main(int argc, char **argv) {
  if (argc != 4 || atol(argv[1]) < 1 || atol(argv[2]) < 1 || atol(argv[3]) < 100) {
    fputs("usage: large STOCKS FLOWS PERIODS, with at least 100 periods\n", stderr);
    return 2;
  }
  stock_count = atol(argv[1]);
  flow_count = atol(argv[2]);
  periods = atol(argv[3]);
  names = numbered_names("", stock_count + flow_count);

  stockflow_Model model = build();
  end_lap("build");
  assert(stockflow_Model_run(&model).kind == stockflow_NothingOrProblem_ok);
  end_lap("run");

  stockflow_NothingOrProblem edit = stockflow_Model_set_input(
      &model, STR("demand"), periods - 100, (stockflow_F64Slice)LIST(double, 0));
  assert(edit.kind == stockflow_NothingOrProblem_ok);
  assert(stockflow_Model_computed(&model) == (int64_t)periods - 100);
  assert(stockflow_Model_run(&model).kind == stockflow_NothingOrProblem_ok);
  end_lap("recompute the last 100");

  check_totals(&model);
  end_lap("read every series");
  stockflow_drop_Model(&model);
  free(names);
}
