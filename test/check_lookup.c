/* Compares an emitted lookup with a search through the list, for test/emit.sh. Standard input has
 * a keyword and the number that's expected for it on each line, in byte order. */
#define _DEFAULT_SOURCE
#include <stdio.h>
#include <stdlib.h>
#include <string.h>
#include <sys/mman.h>

int keyword_lookup(const char *word, size_t length);

enum { max_keywords = 100000, room_size = 1 << 20 };

struct entry { const char *word; size_t length; int expected; };

static struct entry entries[max_keywords];
static size_t count;
static char *room; /* Reading just before or after it crashes. */

static int compare(const void *first, const void *second)
{
    const struct entry *a = first, *b = second;
    int order = memcmp(a->word, b->word, a->length < b->length ? a->length : b->length);
    return order ? order : (a->length > b->length) - (a->length < b->length);
}

static void check(const char *word, size_t length)
{
    struct entry key = { word, length, 0 };
    const struct entry *listed = bsearch(&key, entries, count, sizeof key, compare);
    int expected = listed ? listed->expected : -1;
    char *places[] = { room, room + room_size - length };
    for (int i = 0; i < 2; i++) {
        int found = keyword_lookup(memcpy(places[i], word, length), length);
        if (found != expected) {
            printf("'%.*s': expected %d, but got %d\n", (int)length, word, expected, found);
            exit(1);
        }
    }
}

int main(void)
{
    static char word[room_size];
    char *pages = mmap(NULL, 3 * room_size, PROT_NONE, MAP_PRIVATE | MAP_ANONYMOUS, -1, 0);
    if (pages == MAP_FAILED) return 1;
    room = pages + room_size;
    if (mprotect(room, room_size, PROT_READ | PROT_WRITE)) return 1;

    for (int expected; count < max_keywords && scanf("%s %d", word, &expected) == 2; count++) {
        entries[count] = (struct entry){ strdup(word), strlen(word), expected };
    }

    if (!feof(stdin) || keyword_lookup(NULL, 0) != -1) return 1;
    for (int pair = 0; pair < 1 << 16; pair++) {
        char bytes[] = { (char)pair, (char)(pair >> 8) };
        for (size_t length = 0; length <= 2; length++) check(bytes, length);
    }

    /* Each keyword is cut at each place, and has each byte put there, or just after its end. */
    for (size_t i = 0; i < count; i++) {
        size_t length = entries[i].length;
        for (size_t at = 0; at <= length; at++) {
            memcpy(word, entries[i].word, length);
            check(word, at);
            check(word + at, length - at);
            for (int byte = 0; byte < 256; byte++) {
                word[at] = (char)byte;
                check(word, at < length ? length : length + 1);
            }
        }
    }

    return 0;
}
