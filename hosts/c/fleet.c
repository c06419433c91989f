// Times many flows that each send one unit a period and share a shift, and checks what they deliver.
// The lead time grows in steps, and is then edited to be erratic: fleet FLOWS PERIODS
#include "timing.h"

static size_t count, periods;
static double *late;

// Flows are named by their numbers.
static stockflow_Text *names;

static stockflow_Model build(void) {
  stockflow_Flow *flows = calloc(count, sizeof *flows);
  assert(flows);
  stockflow_TermList rate = FORMULA(NUMBER(1));
  for (size_t i = 0; i < count; i++) {
    flows[i] = (stockflow_Flow){
        .name = names[i], .source = TEXT("supplier"), .target = TEXT("shop"),
        .rate = rate, .delay = 1, .shift = SHIFT("late")};
  }

  stockflow_ModelOrProblem built = stockflow_Model_new(&(stockflow_Definition){
      .periods = periods,
      .stocks = LIST(stockflow_Stock,
          {.name = TEXT("supplier"), .may_go_negative = true}, {.name = TEXT("shop")}),
      .flows = {.data = flows, .size = count},
      .inputs = LIST(stockflow_Input,
          {.name = TEXT("late"), .values = {.data = late, .size = periods}})});
  assert(built.kind == stockflow_ModelOrProblem_ok);
  free(flows);
  return built.ok;
}

// Checks every period of every flow, and returns what each has delivered in all.
static int64_t check(const stockflow_Model *model) {
  int64_t *due = calloc(periods, sizeof *due), delivered = 0;
  assert(due);
  for (size_t period = 0; period < periods; period++) {
    size_t arrival = period + (size_t)(1 + late[period]);
    if (arrival < periods) due[arrival]++;
  }

  for (size_t i = 0; i < count; i++) {
    stockflow_FlowPeriodListOrProblem rows = stockflow_Model_flow(model, borrowed(names[i]), 0);
    assert(rows.kind == stockflow_FlowPeriodListOrProblem_ok && rows.ok.size == periods);
    delivered = 0;
    for (size_t period = 0; period < periods; period++) {
      delivered += due[period];
      assert(rows.ok.data[period].arrived == due[period]);
      assert(rows.ok.data[period].in_transit == (int64_t)period + 1 - delivered);
    }
    stockflow_drop_FlowPeriodList(&rows.ok);
  }
  free(due);
  return delivered;
}

static void run_and_check(stockflow_Model *model, const char *label) {
  assert(stockflow_Model_run(model).kind == stockflow_NothingOrProblem_ok);
  assert(end_lap(label) < MAX_SECONDS);

  size_t delivered = check(model);
  printf("%s: %zu delivered, %zu in transit\n", label, delivered, periods - delivered);
}

int main(int argc, char **argv) {
  if (argc != 3 || atol(argv[1]) < 1 || atol(argv[2]) < 1) {
    fputs("usage: fleet FLOWS PERIODS\n", stderr);
    return 2;
  }
  count = atol(argv[1]);
  periods = atol(argv[2]);
  names = numbered_names("", count);
  late = calloc(periods, sizeof *late);
  assert(late);

  for (size_t period = 0; period < periods; period++) late[period] = period / 60;
  start_lap();
  stockflow_Model model = build();
  run_and_check(&model, "growing");

  for (size_t period = 0; period < periods; period++) {
    late[period] = (double)(period * period * 7919 % periods) - 1;
  }
  start_lap();
  stockflow_F64Slice values = {.data = late, .size = periods};
  assert(stockflow_Model_set_input(&model, STR("late"), 0, values).kind == stockflow_NothingOrProblem_ok);
  run_and_check(&model, "erratic");

  stockflow_drop_Model(&model);
  free(names);
  free(late);
}
