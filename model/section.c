#include "section.h"

#include <errno.h>
#include <math.h>
#include <stdio.h>
#include <stdlib.h>
#include <string.h>

enum { OFFSET, ELEVATION, ZONE, ROUGHNESS, COLUMN_COUNT };

static const char *const column_names[COLUMN_COUNT] = {"offset", "elevation", "zone", "roughness"};
static const char byte_order_mark[] = "\xef\xbb\xbf";
static const char name_characters[] = "abcdefghijklmnopqrstuvwxyzABCDEFGHIJKLMNOPQRSTUVWXYZ0123456789_-";

// Functions here that return a string return the reason for a refusal, or NULL if all is well. A
// SectionError has a NULL reason in the same case.

static void *resize(void *memory, size_t size) {
  void *resized = realloc(memory, size);
  if (!resized) abort();
  return resized;
}

static const char *read_text(const char *path, char **text) {
  FILE *file = fopen(path, "rb");
  if (!file) return strerror(errno);

  size_t size = 0, capacity = 2048;
  do {
    capacity *= 2;
    *text = resize(*text, capacity + 1);
    size += fread(*text + size, 1, capacity - size, file);
  } while (size == capacity);
  (*text)[size] = '\0';

  const char *reason = ferror(file) ? strerror(errno) : NULL;
  fclose(file);
  if (reason) return reason;
  return strlen(*text) == size ? NULL : "it isn't plain text";
}

// Cuts off and returns what comes before the next separator, without the spaces around it.
// After the last piece, `*rest` is NULL.
static char *next_piece(char **rest, char separator) {
  char *start = *rest, *found = strchr(start, separator);
  char *end = found ? found : start + strlen(start);
  *rest = found ? found + 1 : NULL;
  while (end > start && strchr(" \t\r", end[-1])) end--;
  *end = '\0';
  return start + strspn(start, " \t");
}

// Such as #N/A, #REF! or #NAME?.
static bool is_spreadsheet_error(const char *cell) {
  if (*cell != '#') return false;
  return strcmp(cell, "#N/A") == 0 || (!strpbrk(cell, " \t") && strchr("!?", cell[strlen(cell) - 1]));
}

// Goes through a survey's rows, which are its lines that aren't blank or comments.
typedef struct {
  char *rest;  // The lines below the current row, or NULL if there are none.
  size_t line;
  const char *cells[COLUMN_COUNT];
  bool has_extra_cells, has_ended;
} Reader;

static Reader start_reading(char *text) {
  size_t mark_size = strlen(byte_order_mark);
  return (Reader){.rest = strncmp(text, byte_order_mark, mark_size) == 0 ? text + mark_size : text};
}

static bool is_comment(const char *first_cell) { return *first_cell == '#' && !is_spreadsheet_error(first_cell); }

// Returns false if there are no more rows. Cells that are left off the end of a line are empty.
static bool next_row(Reader *reader) {
  while (reader->rest) {
    char *line = next_piece(&reader->rest, '\n');
    reader->line++;
    if (*line == '\0') continue;

    for (int column = 0; column < COLUMN_COUNT; column++) reader->cells[column] = line ? next_piece(&line, ',') : "";
    reader->has_extra_cells = line != NULL;
    if (!is_comment(reader->cells[OFFSET])) return true;
  }
  reader->has_ended = true;
  return false;
}

// These are refused in any row, even the header.
static const char *check_row(const Reader *reader) {
  if (is_spreadsheet_error(reader->cells[OFFSET])) return "a spreadsheet's error is in place of an offset";
  return reader->has_extra_cells ? "there are more than four cells" : NULL;
}

static const char *check_header(const char *cells[COLUMN_COUNT]) {
  for (int column = 0; column < COLUMN_COUNT; column++) {
    if (strcmp(cells[column], column_names[column]) != 0) return "expected the header offset,elevation,zone,roughness";
  }
  return NULL;
}

static bool parse_number(const char *cell, double low, double high, double *number) {
  char *end;
  *number = strtod(cell, &end);
  return end != cell && *end == '\0' && low <= *number && *number <= high;
}

// A row starts a zone, unless it leaves both cells empty or repeats the current zone's.
static const char *enter_zone(Section *section, const char *name, const char *roughness_cell) {
  if (!*name && !*roughness_cell) return section->zone_count > 0 ? NULL : "the first point needs a zone";
  if (!*name || name[strspn(name, name_characters)]) return "a zone needs a name of letters, digits, - and _";

  // This is the range of Roughness in hydraulics.stet.
  double roughness;
  if (!parse_number(roughness_cell, 0.001, 10, &roughness)) return "roughness has to be from 0.001 to 10";

  const SectionZone *known = section_find_zone(section, name);
  if (!known) {
    section->zones[section->zone_count++] = (SectionZone){name, roughness};
    return NULL;
  }
  if (known != &section->zones[section->zone_count - 1]) return "an earlier zone has this name";
  return known->roughness == roughness ? NULL : "this zone already has another roughness";
}

static double last_offset(const Section *section) { return section->points[section->point_count - 1].offset; }

// The ranges allow for map coordinates and any datum on Earth, and keep every discharge finite.
static const char *add_point(Section *section, const char *cells[COLUMN_COUNT]) {
  SectionPoint point;
  if (!parse_number(cells[OFFSET], -1e7, 1e7, &point.offset)) return "an offset has to be a number within 10,000 km";
  if (!parse_number(cells[ELEVATION], -1e4, 1e4, &point.elevation)) {
    return "an elevation has to be a number within 10,000 m of the datum";
  }
  if (section->point_count > 0 && point.offset < last_offset(section)) return "offsets can't go backward";

  const char *reason = enter_zone(section, cells[ZONE], cells[ROUGHNESS]);
  if (reason) return reason;
  point.zone = section->zone_count - 1;
  section->points[section->point_count++] = point;
  return NULL;
}

static const SectionError no_error = {NULL, 0};

// A survey with no rows at all is left to be refused for its lack of points.
static SectionError read_header(Reader *reader) {
  if (!next_row(reader)) return no_error;
  const char *reason = check_row(reader);
  if (!reason) reason = check_header(reader->cells);
  return (SectionError){reason, reader->line};
}

// Adds the next point, or finds that the survey has ended.
static SectionError read_point(Section *section, Reader *reader) {
  if (!next_row(reader)) {
    return section->point_count < 3 ? (SectionError){"a survey needs at least three points", 0} : no_error;
  }
  const char *reason = check_row(reader);
  if (!reason) reason = add_point(section, reader->cells);
  return (SectionError){reason, reader->line};
}

// The latest point has started a zone. Reads on to where that ends, which is the first point of the
// next zone, or else the last of the survey.
static SectionError finish_zone(Section *section, Reader *reader) {
  size_t zone_count = section->zone_count, start_line = reader->line;
  double start = last_offset(section);
  while (section->zone_count == zone_count && !reader->has_ended) {
    SectionError error = read_point(section, reader);
    if (error.reason) return error;
  }

  // A zone with no width holds no water, so its ground would slow none.
  if (last_offset(section) == start) return (SectionError){"the zone that starts here has no width", start_line};
  return no_error;
}

// Each line adds at most one point and one zone.
static void make_room(Section *section) {
  size_t line_count = 1;
  for (const char *c = section->text; *c; c++) line_count += *c == '\n';
  section->points = resize(NULL, line_count * sizeof *section->points);
  section->zones = resize(NULL, line_count * sizeof *section->zones);
}

static SectionError parse_survey(Section *section) {
  make_room(section);
  Reader reader = start_reading(section->text);
  SectionError error = read_header(&reader);
  if (!error.reason) error = read_point(section, &reader);
  while (!error.reason && !reader.has_ended) error = finish_zone(section, &reader);
  return error;
}

bool section_load(Section *section, const char *path, SectionError *error) {
  *section = (Section){0};
  *error = (SectionError){read_text(path, &section->text), 0};
  if (!error->reason) *error = parse_survey(section);
  if (error->reason) section_free(section);
  return !error->reason;
}

void section_free(Section *section) {
  free(section->text);
  free(section->points);
  free(section->zones);
}

SectionZone *section_find_zone(const Section *section, const char *name) {
  for (size_t i = 0; i < section->zone_count; i++) {
    if (strcmp(section->zones[i].name, name) == 0) return &section->zones[i];
  }
  return NULL;
}

double section_bed(const Section *section) {
  double bed = section->points[0].elevation;
  for (size_t i = 1; i < section->point_count; i++) bed = fmin(bed, section->points[i].elevation);
  return bed;
}

double section_top(const Section *section) {
  return fmin(section->points[0].elevation, section->points[section->point_count - 1].elevation);
}
