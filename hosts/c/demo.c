// A depot supplies a clinic first and a shop second. It reorders from a supplier who takes two
// weeks, and whose deliveries level off as orders grow. Then someone edits the shop's demand.
#include <inttypes.h>
#include <stdio.h>
#include <stdlib.h>

#include "literals.h"

static const stockflow_Definition definition = {
    .periods = 8,
    .stocks = LIST(stockflow_Stock,
        {.name = TEXT("supplier"), .may_go_negative = true},
        {.name = TEXT("depot"), .initial = 60},
        {.name = TEXT("used")}),
    .inputs = LIST(stockflow_Input,
        {.name = TEXT("demand"), .values = LIST(double, 20, 20, 20, 20, 20, 20, 20, 20)}),
    .curves = LIST(stockflow_Curve,
        {.name = TEXT("capacity"),
         .points = LIST(stockflow_Point, {.x = 0, .y = 0}, {.x = 30, .y = 30}, {.x = 90, .y = 45})}),
    .flows = LIST(stockflow_Flow,
        {.name = TEXT("clinic"), .source = TEXT("depot"), .target = TEXT("used"),
         .rate = FORMULA(NUMBER(10)), .priority = 1},
        {.name = TEXT("shop"), .source = TEXT("depot"), .target = TEXT("used"),
         .rate = FORMULA(INPUT("demand")), .priority = 2},
        {.name = TEXT("restock"), .source = TEXT("supplier"), .target = TEXT("depot"),
         // capacity(150 - depot - what's in transit)
         .rate = FORMULA(NUMBER(150), LEVEL("depot"), APPLY(subtract),
                         IN_TRANSIT("restock"), APPLY(subtract), LOOKUP("capacity")),
         .delay = 2, .under_way = LIST(int64_t, 30, 30)}),
};

static void quit(const stockflow_Problem *problem) {
  stockflow_Text message = stockflow_message(problem);
  fprintf(stderr, "%.*s\n", (int)message.size, message.data);
  exit(1);
}

static void run_and_print(stockflow_Model *model) {
  int64_t first = stockflow_Model_computed(model);
  stockflow_NothingOrProblem ran = stockflow_Model_run(model);
  if (ran.kind == stockflow_NothingOrProblem_failed) quit(&ran.failed);
  printf("computed from week %" PRId64 "\n", first);

  stockflow_IntListOrProblem levels = stockflow_Model_levels(model, STR("depot"), 0);
  if (levels.kind == stockflow_IntListOrProblem_failed) quit(&levels.failed);
  printf("  depot:");
  for (size_t week = 0; week < levels.ok.size; week++) printf(" %" PRId64, levels.ok.data[week]);
  printf("\n");
  stockflow_drop_IntList(&levels.ok);

  stockflow_ShortfallListOrProblem held = stockflow_Model_held_back(model, STR("shop"), 0);
  if (held.kind == stockflow_ShortfallListOrProblem_failed) quit(&held.failed);
  for (size_t i = 0; i < held.ok.size; i++) {
    stockflow_Shortfall shortfall = held.ok.data[i];
    printf("  shop: %" PRId64 " short in week %" PRId64 "\n", shortfall.units, shortfall.period);
  }
  stockflow_drop_ShortfallList(&held.ok);
}

int main(void) {
  stockflow_ModelOrProblem built = stockflow_Model_new(&definition);
  if (built.kind == stockflow_ModelOrProblem_failed) quit(&built.failed);
  stockflow_Model *model = &built.ok;
  run_and_print(model);

  stockflow_F64Slice rush = LIST(double, 70, 70);
  stockflow_NothingOrProblem edit = stockflow_Model_set_input(model, STR("demand"), 3, rush);
  if (edit.kind == stockflow_NothingOrProblem_failed) quit(&edit.failed);
  run_and_print(model);

  stockflow_drop_Model(model);
}
