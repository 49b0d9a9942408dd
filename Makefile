# Builds the C++ callers against the library in dist/c, which README.md says how to make.
CXXFLAGS = -std=c++20 -O2 -Wall -Werror -Idist/c
RUNTIME = dist/handling_rt.o dist/handling_try.o

all: dist/demo dist/tests dist/setup_tests dist/save_tests

dist/%: cpp/%.cpp $(wildcard cpp/*.hpp) dist/c/libhandling.a $(RUNTIME)
	$(CXX) $(CXXFLAGS) $< $(RUNTIME) dist/c/libhandling.a -pthread -o $@

$(RUNTIME): dist/%.o: dist/c/%.c dist/c/handling.h
	$(CC) -O2 -c $< -o $@
