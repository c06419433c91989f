// A bike takes a frame and two wheels, and a week to build. Spare wheels are more urgent than
// bikes, and frames for export are less.
#include <inttypes.h>
#include <stdio.h>
#include <stdlib.h>

#include "literals.h"

static const stockflow_Definition definition = {
    .periods = 2,
    .stocks = LIST(stockflow_Stock,
        {.name = TEXT("frames"), .initial = 50},
        {.name = TEXT("wheels"), .initial = 100},
        {.name = TEXT("workshop"), .may_go_negative = true},
        {.name = TEXT("bikes")},
        {.name = TEXT("used")}),
    .flows = LIST(stockflow_Flow,
        {.name = TEXT("spares"), .source = TEXT("wheels"), .target = TEXT("used"),
         .rate = FORMULA(NUMBER(25)), .priority = 1},
        {.name = TEXT("export"), .source = TEXT("frames"), .target = TEXT("used"),
         .rate = FORMULA(NUMBER(20)), .priority = 3}),
    .recipes = LIST(stockflow_Recipe,
        {.name = TEXT("bike"), .rate = FORMULA(NUMBER(40)), .priority = 2,
         .legs = LIST(stockflow_Leg,
             {.name = TEXT("frame"), .source = TEXT("frames"), .target = TEXT("used"), .units = 1},
             {.name = TEXT("wheel"), .source = TEXT("wheels"), .target = TEXT("used"), .units = 2},
             {.name = TEXT("built"), .source = TEXT("workshop"), .target = TEXT("bikes"),
              .units = 1, .delay = 1})}),
};

static void quit(const stockflow_Problem *problem) {
  stockflow_Text message = stockflow_message(problem);
  fprintf(stderr, "%.*s\n", (int)message.size, message.data);
  exit(1);
}

static void print_batches(const stockflow_Model *model) {
  stockflow_RecipePeriodListOrProblem rows = stockflow_Model_recipe(model, STR("bike"), 0);
  if (rows.kind == stockflow_RecipePeriodListOrProblem_failed) quit(&rows.failed);
  for (size_t week = 0; week < rows.ok.size; week++) {
    stockflow_RecipePeriod row = rows.ok.data[week];
    printf("week %zu: made %" PRId64 " of %" PRId64 "\n", week, row.made, row.requested);
  }
  stockflow_drop_RecipePeriodList(&rows.ok);
}

static void print_bottlenecks(const stockflow_Model *model) {
  stockflow_RecipeShortfallListOrProblem held =
      stockflow_Model_recipe_held_back(model, STR("bike"), 0);
  if (held.kind == stockflow_RecipeShortfallListOrProblem_failed) quit(&held.failed);
  for (size_t i = 0; i < held.ok.size; i++) {
    stockflow_RecipeShortfall shortfall = held.ok.data[i];
    printf("%" PRId64 " short in week %" PRId64 ", for lack of:", shortfall.batches, shortfall.period);
    for (size_t j = 0; j < shortfall.bottlenecks.size; j++) {
      stockflow_Text stock = shortfall.bottlenecks.data[j];
      printf(" %.*s", (int)stock.size, stock.data);
    }
    printf("\n");
  }
  stockflow_drop_RecipeShortfallList(&held.ok);
}

int main(void) {
  stockflow_ModelOrProblem built = stockflow_Model_new(&definition);
  if (built.kind == stockflow_ModelOrProblem_failed) quit(&built.failed);
  stockflow_Model *model = &built.ok;
  stockflow_NothingOrProblem ran = stockflow_Model_run(model);
  if (ran.kind == stockflow_NothingOrProblem_failed) quit(&ran.failed);

  print_batches(model);
  print_bottlenecks(model);
  stockflow_drop_Model(model);
}
