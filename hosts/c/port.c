// A ship takes a week to bring 10 units to a shop. What if it took two weeks longer from week 2?
#include <inttypes.h>
#include <stdio.h>
#include <stdlib.h>

#include "literals.h"

static const stockflow_Definition definition = {
    .periods = 7,
    .stocks = LIST(stockflow_Stock,
        {.name = TEXT("supplier"), .may_go_negative = true},
        {.name = TEXT("shop")}),
    .inputs = LIST(stockflow_Input,
        {.name = TEXT("late"), .values = LIST(double, 0, 0, 0, 0, 0, 0, 0)}),
    .flows = LIST(stockflow_Flow,
        {.name = TEXT("ship"), .source = TEXT("supplier"), .target = TEXT("shop"),
         .rate = FORMULA(NUMBER(10)), .delay = 1, .shift = SHIFT("late")}),
};

static void quit(const stockflow_Problem *problem) {
  stockflow_Text message = stockflow_message(problem);
  fprintf(stderr, "%.*s\n", (int)message.size, message.data);
  exit(1);
}

static void run_and_print(stockflow_Model *model) {
  stockflow_NothingOrProblem ran = stockflow_Model_run(model);
  if (ran.kind == stockflow_NothingOrProblem_failed) quit(&ran.failed);

  stockflow_FlowPeriodListOrProblem rows = stockflow_Model_flow(model, STR("ship"), 0);
  if (rows.kind == stockflow_FlowPeriodListOrProblem_failed) quit(&rows.failed);
  printf("delivered:");
  for (size_t week = 0; week < rows.ok.size; week++) printf(" %" PRId64, rows.ok.data[week].arrived);
  printf("\n");
  stockflow_drop_FlowPeriodList(&rows.ok);
}

int main(void) {
  stockflow_ModelOrProblem built = stockflow_Model_new(&definition);
  if (built.kind == stockflow_ModelOrProblem_failed) quit(&built.failed);
  stockflow_Model *model = &built.ok;
  run_and_print(model);

  stockflow_F64Slice congested = LIST(double, 2, 2, 2, 2, 2);
  stockflow_NothingOrProblem edit = stockflow_Model_set_input(model, STR("late"), 2, congested);
  if (edit.kind == stockflow_NothingOrProblem_failed) quit(&edit.failed);
  run_and_print(model);

  stockflow_drop_Model(model);
}
