// Times a large model in constant shortage, and checks its totals: large STOCKS FLOWS PERIODS
#undef NDEBUG
#include <assert.h>
#include <stdio.h>
#include <stdlib.h>
#include <time.h>

#include "literals.h"

enum { INITIAL = 1000, TERMS = 5 };

static size_t stock_count, flow_count, periods;

// Stocks and flows are named by their numbers.
static char (*names)[24];

static stockflow_Text name(size_t number) {
  return (stockflow_Text){.data = names[number], .size = sprintf(names[number], "%zu", number)};
}

static stockflow_Str borrowed(stockflow_Text text) { return (stockflow_Str){text.data, text.size}; }

static void lap(const char *label) {
  static clock_t last;
  clock_t now = clock();
  printf("%-24s %9.1f ms\n", label, 1000.0 * (now - last) / CLOCKS_PER_SEC);
  last = now;
}

static stockflow_Model build(void) {
  stockflow_Stock *stocks = calloc(stock_count, sizeof *stocks);
  stockflow_Flow *flows = calloc(flow_count, sizeof *flows);
  stockflow_Term *terms = calloc(flow_count * TERMS, sizeof *terms);
  double *demand = calloc(periods, sizeof *demand);
  assert(stocks && flows && terms && demand);

  for (size_t i = 0; i < periods; i++) demand[i] = (0.8 + i % 7 / 10.0) * stock_count / flow_count;
  for (size_t i = 0; i < stock_count; i++) {
    stocks[i] = (stockflow_Stock){.name = name(i), .initial = INITIAL};
  }
  for (size_t i = 0; i < flow_count; i++) {
    stockflow_Text source = name(i % stock_count);
    stockflow_Term *rate = &terms[i * TERMS];
    rate[0] = (stockflow_Term){.kind = stockflow_Term_level, .level = source};
    rate[1] = (stockflow_Term)INPUT("demand");
    rate[2] = (stockflow_Term)APPLY(multiply);
    rate[3] = (stockflow_Term)NUMBER(rand() % 20);
    rate[4] = (stockflow_Term)APPLY(add);
    flows[i] = (stockflow_Flow){
        .name = name(i), .source = source, .target = name(rand() % stock_count),
        .rate = {.data = rate, .size = TERMS}, .priority = rand() % 2, .delay = rand() % 6};
  }

  stockflow_Input input = {.name = TEXT("demand"), .values = {.data = demand, .size = periods}};
  stockflow_ModelOrProblem built = stockflow_Model_new(&(stockflow_Definition){
      .periods = periods,
      .stocks = {.data = stocks, .size = stock_count},
      .flows = {.data = flows, .size = flow_count},
      .inputs = LIST(stockflow_Input, input)});
  assert(built.kind == stockflow_ModelOrProblem_ok);
  free(stocks);
  free(flows);
  free(terms);
  free(demand);
  return built.ok;
}

static void check_totals(const stockflow_Model *model) {
  int64_t *totals = calloc(periods, sizeof *totals);
  assert(totals);
  for (size_t i = 0; i < stock_count; i++) {
    stockflow_IntListOrProblem levels = stockflow_Model_levels(model, borrowed(name(i)), 0);
    assert(levels.kind == stockflow_IntListOrProblem_ok && levels.ok.size == periods);
    for (size_t period = 0; period < periods; period++) {
      assert(levels.ok.data[period] >= 0);
      totals[period] += levels.ok.data[period];
    }
    stockflow_drop_IntList(&levels.ok);
  }
  for (size_t i = 0; i < flow_count; i++) {
    stockflow_FlowPeriodListOrProblem rows = stockflow_Model_flow(model, borrowed(name(i)), 0);
    assert(rows.kind == stockflow_FlowPeriodListOrProblem_ok && rows.ok.size == periods);
    for (size_t period = 0; period < periods; period++) {
      totals[period] += rows.ok.data[period].in_transit;
    }
    stockflow_drop_FlowPeriodList(&rows.ok);
  }
  for (size_t period = 0; period < periods; period++) {
    assert(totals[period] == (int64_t)stock_count * INITIAL);
  }
  free(totals);
}

int main(int argc, char **argv) {
  if (argc != 4 || atol(argv[1]) < 1 || atol(argv[2]) < 1 || atol(argv[3]) < 100) {
    fputs("usage: large STOCKS FLOWS PERIODS, with at least 100 periods\n", stderr);
    return 2;
  }
  stock_count = atol(argv[1]);
  flow_count = atol(argv[2]);
  periods = atol(argv[3]);
  names = calloc(stock_count + flow_count, sizeof *names);
  assert(names);

  stockflow_Model model = build();
  lap("build");
  assert(stockflow_Model_run(&model).kind == stockflow_NothingOrProblem_ok);
  lap("run");

  stockflow_NothingOrProblem edit = stockflow_Model_set_input(
      &model, STR("demand"), periods - 100, (stockflow_F64Slice)LIST(double, 0));
  assert(edit.kind == stockflow_NothingOrProblem_ok);
  assert(stockflow_Model_computed(&model) == (int64_t)periods - 100);
  assert(stockflow_Model_run(&model).kind == stockflow_NothingOrProblem_ok);
  lap("recompute the last 100");

  check_totals(&model);
  lap("read every series");
  stockflow_drop_Model(&model);
  free(names);
}
