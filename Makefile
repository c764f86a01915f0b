# Builds the library and its C++ callers in dist/.
CFLAGS = -O2
CXXFLAGS = -std=c++20 -O2 -Wall -Wextra
INCLUDES = -Ihosts/cpp -Idist/c
HEADERS = $(wildcard hosts/cpp/*.hpp test/*/*.hpp)

vpath %.cpp hosts/cpp test/library test/support

all: dist/compose dist/sample_deck dist/cardsheet_test

test-programs: all dist/settings_test dist/settings_test_unoptimized dist/enlarge \
  dist/failing_disk.so dist/meanwhile.so dist/scarce_memory.so dist/stopped_clock.so

# The generated C goes into the archive too, so that a caller links just one file.
dist/libcardsheet.a: $(wildcard *.stet) hosts/cpp/default_settings.awk
	stet build --lib c cardsheet.stet -o dist/c
	awk -f hosts/cpp/default_settings.awk dist/c/cardsheet.h > dist/with_defaults.h
	mv dist/with_defaults.h dist/c/cardsheet.h
	cd dist/c && $(CC) $(CFLAGS) -c cardsheet_rt.c cardsheet_try.c
	cp dist/c/libcardsheet.a $@
	$(AR) rs $@ dist/c/cardsheet_rt.o dist/c/cardsheet_try.o

dist/%: %.cpp $(HEADERS) dist/libcardsheet.a
	$(CXX) $(CXXFLAGS) $(INCLUDES) $< dist/libcardsheet.a -pthread -o $@

dist/%_unoptimized: %.cpp $(HEADERS) dist/libcardsheet.a
	$(CXX) $(CXXFLAGS) -O0 $(INCLUDES) $< dist/libcardsheet.a -pthread -o $@

# The tests preload these into a command.
dist/%.so: %.cpp $(HEADERS)
	mkdir -p dist
	$(CXX) $(CXXFLAGS) -shared -fPIC $< -o $@

.PHONY: all test-programs
.DELETE_ON_ERROR:
